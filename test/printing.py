#!/usr/bin/env python3
"""Prints the built page in Chromium with background graphics off, as they are by default. A scene can't do that."""
import base64, collections, contextlib, datetime, json, os, pathlib, re, shutil, signal, subprocess, sys, zlib

sys.dont_write_bytecode = True
sys.path.append(str(pathlib.Path(__file__).resolve().parent.parent / "support"))
from office import eventually, open_office

# The light colors in site/style.css.
COLORS = {"occupied": "b3431a", "empty": "62bdae", "unchecked": "e7e3dc", "window": "14524f", "opening": "d99a06", "job": "1c3f9e"}


class Tab:
    """Speaks the DevTools protocol, through the browser's standard input and output."""

    def __init__(self, browser, cookie):
        self.browser, self.count, self.session = browser, 0, {}
        target = self.call("Target.createTarget", url="about:blank")["targetId"]
        self.session = self.call("Target.attachToTarget", targetId=target, flatten=True)
        name, value = cookie.split("=", 1)
        self.call("Network.setCookie", name=name, value=value, url=os.environ["URL"])

    def call(self, method, **params):
        self.count += 1
        self.browser.stdin.write(json.dumps({"id": self.count, "method": method, "params": params} | self.session).encode() + b"\0")
        self.browser.stdin.flush()
        while (reply := self.receive()).get("id") != self.count:
            pass
        assert "result" in reply, reply
        return reply["result"]

    def receive(self):
        message = bytearray()
        while (byte := self.browser.stdout.read(1)) != b"\0":
            assert byte, "Chromium has stopped"
            message += byte
        return json.loads(message)

    def evaluate(self, code):
        return self.call("Runtime.evaluate", expression=code, returnByValue=True)["result"].get("value")

    def visit(self, path, awaited):
        self.call("Page.navigate", url=os.environ["URL"].rstrip("/") + path)
        is_drawn = f"location.pathname == '{path.split('?')[0]}' && document.querySelector('{awaited}')?.checkVisibility({{ visibilityProperty: true }})"
        eventually(lambda: self.evaluate(is_drawn))

    def printed_colors(self, with_backgrounds):
        """How often the PDF sets each color for filling."""
        pdf = base64.b64decode(self.call("Page.printToPDF", printBackground=with_backgrounds)["data"])
        counts = collections.Counter()
        for stream in re.findall(rb"/FlateDecode[^>]*>> stream\n(.*?)\nendstream", pdf, re.S):
            for color in re.findall(rb"([\d.]+) ([\d.]+) ([\d.]+) rg\b", zlib.decompress(stream)):
                counts[bytes(round(float(part) * 255) for part in color).hex()] += 1
        return {name: counts[color] for name, color in COLORS.items()}


@contextlib.contextmanager
def open_tab(chromium, person):
    # It only opens this app, and its sandbox doesn't start in most containers.
    flags = ["--headless", "--no-sandbox", "--remote-debugging-pipe", f"--user-data-dir={os.getcwd()}/profile"]
    command = ["sh", "-c", 'exec "$@" 3<&0 4>&1 </dev/null >chromium.log 2>&1', "sh", chromium, *flags]
    browser = subprocess.Popen(command, stdin=subprocess.PIPE, stdout=subprocess.PIPE, start_new_session=True)
    try:
        yield Tab(browser, person.cookie)
    finally:
        os.killpg(browser.pid, signal.SIGKILL)  # Its helpers would go on writing to the profile.
        browser.wait()


def add_mill_creek(bea):
    """It has an occupied week, an empty week and a job."""
    bridge_id = bea.call("bridges/add", details={"name": "Mill Creek", "number": "B-1"})
    for day, bats in [("2020-01-09", "empty"), ("2020-06-04", "occupied")]:
        bea.call("looks/report", bridge_id=bridge_id, look={"day": day, "birds": "empty", "bats": bats})
    job = {"title": "Paint", "start": f"{datetime.date.today().year + 2}-01-08", "length": 1}
    bea.call("jobs/schedule", bridge_id=bridge_id, new_job=job)
    return bridge_id


def check_pdf(tab, names):
    """Turning background graphics off takes away none of the calendar's colors."""
    full, plain = tab.printed_colors(True), tab.printed_colors(False)
    assert all(full[name] for name in names), full
    assert plain == full, f"{plain} with background graphics off, but {full} with them on"


# Each mark that has no text and is only a background, and whether a printer has to keep it.
MARKS = """
[...document.querySelectorAll("main *")]
  .filter(element => element.checkVisibility() && !element.matches("td, th, input, select, textarea, button, button *"))
  .flatMap(element => ["", "::before", "::after"].map(part => [element, part, getComputedStyle(element, part)]))
  .filter(([element, part, style]) => part ? style.content == '""' : !element.textContent.trim())
  .filter(([, , style]) => style.backgroundImage != "none" || style.backgroundColor != "rgba(0, 0, 0, 0)")
  .map(([element, part, style]) => [element.className + part, style.printColorAdjust == "exact"])
"""

# Each key's mark, and what it stands for.
KEYS = [(f".legend .is-{status}", "::before", f".both.is-{status}", "fill") for status in ["occupied", "empty", "unchecked"]] + [
    (".job-key", "", ".job-arc", "stroke"),
    (".window-key", "", ".window-arc", "stroke"),
    (".opening-key", "", ".opening-dot", "fill"),
]


def check_marks(tab, expected):
    tab.call("Emulation.setEmulatedMedia", media="print")
    marks = tab.evaluate(MARKS)
    tab.call("Emulation.setEmulatedMedia", media="")
    assert expected <= {name for name, _ in marks}, marks
    lost = {name for name, is_kept in marks if not is_kept}
    assert not lost, f"these print blank: {sorted(lost)}"


def check_keys_match(tab):
    style = lambda selector, part: f"getComputedStyle(document.querySelector('{selector}'), '{part}')"
    for key, part, meant, paint in KEYS:
        assert tab.evaluate(f"{style(key, part)}.backgroundColor == {style(meant, '')}.{paint}"), key


def check(bea, tab):
    bridge_id = add_mill_creek(bea)
    tab.visit(f"/bridges/{bridge_id}?weeks=1", ".job-key")
    check_marks(tab, {"finding is-occupied::before", "job-key", "window-key", "opening-key", "option-key"})
    check_keys_match(tab)
    check_pdf(tab, COLORS)
    tab.visit("/", ".strip")
    check_marks(tab, {"is-occupied", "finding is-occupied::before"})
    check_pdf(tab, ["occupied", "empty", "unchecked"])

    # A visit that has been answered shows what was found.
    bea.call("visits/ask", bridge_id=bridge_id, week=9)
    bea.call("looks/report", bridge_id=bridge_id, look={"day": "2021-03-06", "birds": "empty", "bats": "empty"})
    for path, awaited in [("/sightings", ".sighting"), ("/visits", ".finding"), ("/jobs", ".jobs")]:
        tab.visit(path, awaited)
        check_marks(tab, set())


if chromium := shutil.which(os.environ.get("CHROME", "chromium")):
    with open_office() as biologist, open_tab(chromium, biologist) as her_tab:
        check(biologist, her_tab)
else:
    pathlib.Path(os.environ["SKIP_FILE"]).write_text("Chromium isn't installed.")
