#!/usr/bin/env python3
"""Runs the built server with a state's worth of bridges and plans, the largest import and undo, and many merges and corrections."""
import datetime, functools, pathlib, sys

sys.dont_write_bytecode = True
sys.path.append(str(pathlib.Path(__file__).resolve().parent.parent / "support"))
from office import open_office

BRIDGES, SURVEYED, LOOKS_EACH, LARGEST_IMPORT = 3_000, 300, 100, 1_000
MERGED, CORRECTIONS, LONGEST_REASON = 100, 200, "ñ" * 500
PLAN_WEEKS, LONGEST_TITLE = 6, "ñ" * 100


def weekly_looks(count, note=""):
    """Bats are there from May 7 to August 26, which leaves a window of 36 weeks."""
    days = [datetime.date(1980, 1, 3) + datetime.timedelta(weeks=i) for i in range(count)]
    has_bats = lambda day: (5, 7) <= (day.month, day.day) <= (8, 26)
    return [
        {"day": str(day), "birds": "empty", "bats": "occupied" if has_bats(day) else "empty", "note": note}
        for day in days
    ]


def unsurveyed_option(today, length):
    """The option at a bridge with no looks whose visits begin next week."""
    day_in_year = (datetime.date(2001, today.month, 1) - datetime.date(2001, 1, 1)).days + today.day - 1
    first = today.year * 52 + min(day_in_year // 7, 51) + 1
    dated = lambda number: {"year": number // 52, "week": number % 52}
    due = sorted(first + (i + 1) % 52 - 1 for i in range(length))
    visits = [{"due": dated(number), "findings": {"birds": "unchecked", "bats": "unchecked"}} for number in due]
    return {"start": dated(first + 52), "length": length, "visits": visits}


def save_plan(bea, bridge_id, length):
    today = datetime.date.fromisoformat(bea.call("plans/today"))
    bea.call("plans/save", bridge_id=bridge_id, seen=unsurveyed_option(today, length), title=LONGEST_TITLE)


def check_plans(bea, ids):
    """Every bridge has a plan. Those that have been surveyed since want no visits."""
    plans = bea.timed("every plan", "plans/list", bridge_id=None)
    assert len(plans) == BRIDGES + 1
    assert len(bea.timed("pooled plans", "plans/list", bridge_id=ids[0])) == MERGED + 1
    has_bats = lambda plan: any(18 <= plan["start"]["week"] + i <= 33 for i in range(PLAN_WEEKS))
    surveyed = set(ids[: SURVEYED + 1])
    blocked = [plan for plan in plans if plan["bridge_id"] in surveyed and has_bats(plan)]
    assert bea.timed("flagged plans", "plans/flagged_count") == len(blocked)
    assert len(bea.timed("visits", "visits/list")) == (BRIDGES - SURVEYED - 2) * PLAN_WEEKS + 52


def check_corrections(bea, kept_id, duplicate_id):
    """One look, among the most that any bridge has, is corrected again and again."""
    bea.call("looks/report", bridge_id=duplicate_id, look=weekly_looks(1, note="ñ" * 1_000)[0])
    look_id = bea.call("looks/at_bridge", bridge_id=kept_id)[-1]["id"]
    days = [look["day"] for look in weekly_looks(CORRECTIONS + 1)]
    for count, day in enumerate(days[1:]):
        seen = {"bridge_id": duplicate_id, "look_id": look_id, "review_count": 0, "correction_count": count}
        send = bea.call if day != days[-1] else functools.partial(bea.timed, "last correction")
        send("corrections/correct", seen=seen, day=day, reason=LONGEST_REASON)

    report = bea.timed("corrected reports", "looks/at_bridge", bridge_id=kept_id)[-1]
    assert [correction["from"] for correction in report["corrections"]] + [report["day"]] == days


def check(bea):
    ids = [bea.call("bridges/add", details={"name": f"Creek {n}", "number": f"B-{n}"}) for n in range(BRIDGES)]
    for bridge_id in ids:
        save_plan(bea, bridge_id, PLAN_WEEKS)

    save_plan(bea, ids[-1], 52)
    for bridge_id in ids[1 : SURVEYED + 1]:
        bea.call("looks/add_past", bridge_id=bridge_id, past=weekly_looks(LOOKS_EACH))

    largest = weekly_looks(LARGEST_IMPORT, note="ñ" * 1_000)
    assert bea.timed("largest import", "looks/add_past", bridge_id=ids[0], past=largest) == LARGEST_IMPORT
    assert len(bea.timed("its reports", "looks/at_bridge", bridge_id=ids[0])) == LARGEST_IMPORT
    assert bea.timed("list by name", "bridges/list", query={})["total"] == BRIDGES

    longest = bea.timed("list by window", "bridges/list", query={"sort": "-window"})["rows"]
    assert [row["longest_window"] for row in longest] == [{"first": 34, "length": 36}] * 25

    [imported] = bea.timed("its imports", "imports/at_bridge", bridge_id=ids[0])
    for duplicate_id in ids[1 : MERGED + 1]:
        preview = bea.call("merges/preview", kept_id=ids[0], duplicate_id=duplicate_id)
        bea.call("merges/merge", seen=preview, reason=LONGEST_REASON)

    assert bea.timed("an unsent look's bridge", "bridges/find", id=ids[MERGED])["name"] == "Creek 0"
    check_plans(bea, ids)
    crews_only = bea.timed("sightings without imports", "looks/sightings", before="", hides_imports=True)
    assert crews_only["sightings"] == []

    undo = {"import_id": imported["id"], "seen": imported["remainder"], "reason": LONGEST_REASON}
    bea.timed("largest undo", "imports/undo", bridge_id=ids[0], dismisses_sightings=True, **undo)
    pooled = bea.timed("pooled reports", "looks/at_bridge", bridge_id=ids[0])
    assert len(pooled) == LARGEST_IMPORT + MERGED * LOOKS_EACH
    assert sum(len(report["reviews"]) for report in pooled) == LARGEST_IMPORT
    check_corrections(bea, ids[0], ids[1])


with open_office() as biologist:
    check(biologist)
