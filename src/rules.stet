// The rules that run after every change, whichever mutation made it. If one is broken, nothing is
// saved. `stet prove` shows that no mutation can break those that have a `proved require`.
part of state

pub State is saved_state.Stored {
  keeps_members = true
  keeps_jobs = true  // These are the background jobs that send mail, and not work on bridges.
  staff_role = Role.biologist.rank()  // The lowest rank for an export that takes `Staff`.

  fn rules(before: State, after: State, edit tx: saved_state.Tx) {
    State { names, bridges, merged_into, history, looks, visit_requests, jobs, plans } = after
    is_office = tx.role >= Role.biologist.rank()
    is_biologist = tx.role == Role.biologist.rank()

    only_own_name = names.all_changes(before.names, (member_id, _, _) => member_id == tx.user_id)
    tx.guard_rule("only the office can set someone else's name", only_own_name or is_office)

    office_keeps_bridges = bridges.all_changes(before.bridges, (_, _, _) => is_office)
    kept_bridges = tx.keeps_rule("only the office can change a bridge", office_keeps_bridges)
    proved require kept_bridges

    // People know a bridge by its details, so whoever changes those can part it from its sightings.
    reported_stay = bridges.all_changes(before.bridges, (id, old_bridge, _) => {
      is_biologist or old_bridge is none or not before.has_looks(id)
    })

    kept_details = tx.keeps_rule("only the biologist can change a reported bridge", reported_stay)
    proved require kept_details

    edits_are_recorded = bridges.all_changes(before.bridges, (id, old_bridge, new_bridge) => {
      (some(was), some(now)) = (old_bridge, new_bridge) else return true
      was == now or new_deeds(before, after, id).has(:edited(was, now))
    })

    kept_edits = tx.keeps_rule("every edit of a bridge is recorded", edits_are_recorded)
    proved require kept_edits

    history_is_signed = history.all_changes(before.history, (_, old_event, new_event) => {
      (none, some(event)) = (old_event, new_event) else return false
      event.author_id == tx.user_id and event.at == tx.now
    })

    kept_history = tx.keeps_rule("the history is signed, and never changed", history_is_signed)
    proved require kept_history

    biologist_merges = merged_into.all_changes(before.merged_into, (_, _, _) => is_biologist)
    kept_merges = tx.keeps_rule("only the biologist merges bridges", biologist_merges)
    proved require kept_merges

    // A duplicate only moves on when the bridge that it's part of is merged in turn.
    merges_stand = merged_into.all_changes(before.merged_into, (id, old_target, new_target) => {
      target = new_target else return false
      if old_target is some(earlier) {
        after.kept_id(earlier) == target
      } else {
        records_merge(before, after, id, target)
      }
    })

    kept_merges_stand = tx.keeps_rule("a merge is recorded, and never undone", merges_stand)
    proved require kept_merges_stand

    numbers_differ = bridges.all_new_values(
      before.bridges,
      bridge => number_key(bridge.number),
      key => bridges.count_by(it => it.number, key) <= 1,
    )

    kept_numbers = tx.keeps_rule("no bridge is given another's number", numbers_differ)
    proved require kept_numbers

    is_own = looks.all_new_values(before.looks, look => look.reporter_id, id => id == tx.user_id)
    kept_reporters = tx.keeps_rule("nobody reports in someone else's name", is_own)
    proved require kept_reporters

    // The mutations go by the office's time zone. No zone is a whole day ahead of UTC.
    has_come =
      looks.all_new_values(before.looks, look => look.day, day => day <= time.date(tx.now + 24h))
    tx.guard_rule("nobody reports a day that hasn't come", has_come)

    is_unedited = looks.all_changes(before.looks, (_, old_look, new_look) => {
      look = new_look else return false
      earlier = old_look else return is_new(look)
      is_same_report(earlier, look)
        and (is_review_by(tx, earlier, look) or is_correction_by(tx, earlier, look))
    })

    kept_reports =
      tx.keeps_rule("a report only changes by a signed review or correction", is_unedited)
    proved require kept_reports

    is_as_ruled = looks.all_changes(before.looks, (_, old_look, new_look) => {
      (some(earlier), some(look)) = (old_look, new_look) else return true
      if look.reviews.size == earlier.reviews.size { return look.counted == earlier.counted }
      review = look.reviews.last() else return false
      (review.birds is not none or review.bats is not none)
        and explains(review.birds, look.found.birds, earlier.counted.birds, look.counted.birds)
        and explains(review.bats, look.found.bats, earlier.counted.bats, look.counted.bats)
    })

    kept_verdicts = tx.keeps_rule("a review's verdicts are just what it changed", is_as_ruled)
    proved require kept_verdicts

    sightings_stand = looks.all_changes(before.looks, (_, old_look, new_look) => {
      is_biologist or Animal.all.all(animal => {
        old_look?.counted.of(animal) != :occupied or new_look?.counted.of(animal) == :occupied
      })
    })

    kept_sightings = tx.keeps_rule("only the biologist can dismiss a sighting", sightings_stand)
    proved require kept_sightings

    sightings_stay = looks.all_changes(before.looks, (_, old_look, new_look) => {
      (some(earlier), some(look)) = (old_look, new_look) else return true
      is_biologist
        or week_of(look.day) == week_of(earlier.day)
        or Animal.all.all(animal => earlier.counted.of(animal) != :occupied)
    })

    kept_weeks =
      tx.keeps_rule("only the biologist moves a sighting to another week", sightings_stay)
    proved require kept_weeks

    // What those four rules are for. The lemma goes on from here to whole weeks.
    if not tx.skips_proof {
      proved require sightings_stand_or_are_ruled_on(before, after, tx.user_id, is_biologist)
      proved require keeps_together(before, after)
    }

    only_withdraws = looks.all_changes(before.looks, (_, old_look, new_look) => {
      (some(earlier), some(look)) = (old_look, new_look) else return true
      is_biologist or (earlier.reporter_id == tx.user_id and restores_nothing(earlier, look))
    })

    kept_reviews = tx.keeps_rule("anyone else can only withdraw their own finding", only_withdraws)
    proved require kept_reviews

    corrects_own = looks.all_changes(before.looks, (_, old_look, new_look) => {
      (some(earlier), some(look)) = (old_look, new_look) else return true
      look.day == earlier.day
        or (earlier.import_id is none and (is_biologist or earlier.reporter_id == tx.user_id))
    })

    kept_days = tx.keeps_rule(
      "only its sender or the biologist corrects a look, and never an import's",
      corrects_own,
    )
    proved require kept_days

    // However a report is changed, none of the days that it has had is lost.
    if not tx.skips_proof {
      proved require every key, earlier in before.looks.contents() {
        looks.row(key) is some(look) and keeps_its_days(earlier, look)
      }
    }

    biologist_plans = visit_requests.all_changes(before.visit_requests, (_, _, _) => is_biologist)
      and jobs.all_changes(before.jobs, (_, _, _) => is_biologist)
      and plans.all_changes(before.plans, (_, _, _) => is_biologist)
    kept_plans = tx.keeps_rule("only the biologist plans visits and jobs", biologist_plans)
    proved require kept_plans

    plans_are_fixed = plans.all_changes(before.plans, (_, old_plan, new_plan) => {
      old_plan is none or new_plan is none or old_plan == new_plan
    })

    kept_fixed = tx.keeps_rule("a plan is never edited", plans_are_fixed)
    proved require kept_fixed

    // A sighting that comes later is saved all the same, and the job is then shown as a conflict.
    jobs_fit = jobs.all_changes(before.jobs, (_, _, new_job) => {
      job = new_job else return true
      after.fold_looks(job.bridge_id).first_obstacle(job.span()) is none
    })

    kept_jobs = tx.keeps_rule("a job is only scheduled in empty weeks", jobs_fit)
    proved require kept_jobs

    // The same, by the job's dates, and from the reports themselves.
    if not tx.skips_proof {
      proved require every id, job in jobs.contents() {
        before.jobs.row(id) == job or after.is_empty_throughout(job)
      }
    }
  }

  fn invariants(before: State, after: State, edit checks: saved_state.Checks) {
    State { bridges, merged_into, looks, visit_requests, plans, .. } = after

    // An id that led to another merged one would leave its reports off every calendar.
    leads_straight = merged_into.all_changes(before.merged_into, (id, old_target, new_target) => {
      target = new_target else return true
      has_left = not bridges.has(id) and not after.has_duplicates(id)
      not after.is_merged(target) and (old_target is not none or has_left)
    })

    kept_straight =
      checks.keeps_rule("a duplicate leaves the list, and leads to the kept bridge", leads_straight)
    proved require kept_straight

    has_bridge = looks.all_changes(before.looks, (key, old_look, _) => {
      old_look is not none or bridges.has(after.kept_id(key.0))
    })

    kept_has_bridge = checks.keeps_rule("a report is about a bridge on the list", has_bridge)
    proved require kept_has_bridge

    is_unreported = bridges.all_changes(
      before.bridges,
      (id, _, _) => bridges.has(id) or bridges.has(after.kept_id(id)) or not after.has_looks(id),
    )
    kept_reported =
      checks.keeps_rule("a bridge that has reports only leaves by a merge", is_unreported)
    proved require kept_reported

    // One request for a bridge that's gone would stop the list of visits for everyone.
    visits_have_bridges = visit_requests.all_changes(
      before.visit_requests,
      (key, old_request, _) => { old_request is not none or bridges.has(key.0) },
    )
      and bridges.all_changes(before.bridges, (id, _, _) => {
        bridges.has(id) or visit_requests.count_under(id) == 0
      })

    kept_visits =
      checks.keeps_rule("a visit is wanted at a bridge on the list", visits_have_bridges)
    proved require kept_visits

    // The lists of plans and visits go bridge by bridge, and would miss one that had no bridge.
    plans_have_bridges = plans.all_new_values(
      before.plans,
      plan => plan.bridge_id,
      id => bridges.has(after.kept_id(id)),
    )
      and bridges.all_changes(before.bridges, (id, _, _) => {
        bridges.has(id) or bridges.has(after.kept_id(id)) or not after.has_plans(id)
      })

    kept_planned = checks.keeps_rule("a plan is at a bridge on the list", plans_have_bridges)
    proved require kept_planned
  }
}

// Returns what a change has added to the history that's saved under this id.
fn new_deeds(before: State, after: State, id: Str) -> List<Deed> {
  claim every key, event in after.history.contents() {
    if key.0 == id and not before.history.has(key) { result.has(event.deed) }
  }

  added = after.events_under(id).filter(((key, _)) => not before.history.has(key))
  added.map(((_, event)) => copy event.deed)
}

pub fn records_merge(before: State, after: State, duplicate_id: Str, kept_id: Str) -> Bool {
  new_deeds(before, after, duplicate_id).any(deed => {
    deed is :merged(duplicate, kept, _)
      and before.bridges.get(duplicate_id) == duplicate
      and before.bridges.get(kept_id) == kept
  })
}

fn is_new(look: Look) -> Bool {
  look.counted == look.found and look.reviews.is_empty() and look.corrections.is_empty()
}

// Whether they agree in all that neither a review nor a correction may change.
fn is_same_report(earlier: Look, look: Look) -> Bool {
  (look.found, look.reported_at) == (earlier.found, earlier.reported_at)
    and look.note == earlier.note
    and look.reporter_id == earlier.reporter_id
    and look.import_id == earlier.import_id
}

// Whether `look` has one more review than `earlier`, with the same day and corrections.
fn is_review_by(tx: saved_state.Tx, earlier: Look, look: Look) -> Bool {
  review = look.reviews.last() else return false
  review.reviewer_id == tx.user_id
    and review.at == tx.now
    and look.reviews[..look.reviews.size - 1] == earlier.reviews[..]
    and look.day == earlier.day
    and look.corrections == earlier.corrections
}

// Whether `look` has one more correction than `earlier`, from its day to another, and the same
// reviews.
fn is_correction_by(tx: saved_state.Tx, earlier: Look, look: Look) -> Bool {
  correction = look.corrections.last() else return false
  correction.corrector_id == tx.user_id
    and correction.at == tx.now
    and look.corrections[..look.corrections.size - 1] == earlier.corrections[..]
    and (correction.from, correction.to) == (earlier.day, look.day)
    and look.day != earlier.day
    and look.reviews == earlier.reviews
}

// Whether a verdict on one animal, or the lack of one, is what took it from `was` to `now`.
fn explains(verdict: Verdict?, found: Status, was: Status, now: Status) -> Bool {
  match verdict {
    none => now == was
    some(:dismiss) => was == :occupied and now == :unchecked
    some(:withdraw) => was == :empty and now == :unchecked
    some(:restore) => was == :unchecked and now != :unchecked and now == found
  }
}

fn restores_nothing(earlier: Look, look: Look) -> Bool {
  Animal.all.all(animal => {
    earlier.counted.of(animal) != :unchecked or look.counted.of(animal) == :unchecked
  })
}

// ## A look keeps every day that it has had

spec fn day_sent(look: Look) -> time.Date {
  if look.corrections.first() is some(first) { first.from } else { look.day }
}

spec fn keeps_its_days(earlier: Look, look: Look) -> Bool {
  day_sent(look) == day_sent(earlier)
    and look.corrections.size >= earlier.corrections.size
    and look.corrections[..earlier.corrections.size] == earlier.corrections[..]
}

// ## A week that was occupied stays occupied

// Whether each sighting that counted still does, in the same week, unless the biologist has just
// dismissed it or moved it.
spec fn sightings_stand_or_are_ruled_on(
  before: State,
  after: State,
  user_id: Str,
  is_biologist: Bool,
) -> Bool {
  every key, earlier in before.looks.contents() {
    after.looks.row(key) is some(look) and every animal: Animal {
      if earlier.counted.of(animal) == :occupied {
        (look.counted.of(animal) == :occupied and week_of(look.day) == week_of(earlier.day))
          or (is_biologist
            and (has_dismissal(look, user_id, animal) or has_move(look, user_id, earlier.day)))
      }
    }
  }
}

// Whether each report is still at every bridge that it was at.
spec fn keeps_together(before: State, after: State) -> Bool {
  every id: Text {
    every other_id: Text {
      if before.is_one_bridge(id, other_id) { after.is_one_bridge(id, other_id) }
    }
  }
}

spec fn has_dismissal(look: Look, user_id: Str, animal: Animal) -> Bool {
  look.reviews.last() is some(review)
    and review.reviewer_id == user_id
    and (if animal == :birds { review.birds } else { review.bats }) == some(:dismiss)
}

spec fn has_move(look: Look, user_id: Str, from: time.Date) -> Bool {
  look.corrections.last() is some(correction)
    and correction.corrector_id == user_id
    and (correction.from, correction.to) == (from, look.day)
    and week_of(look.day) != week_of(from)
}

// A change only ends a week's being occupied if the biologist dismisses every sighting in it, or
// corrects its day to another week.
pub proof fn occupied_weeks_stay_occupied(
  before: State,
  after: State,
  user_id: Str,
  is_biologist: Bool,
  bridge_id: Str,
  week: Week,
) {
  require sightings_stand_or_are_ruled_on(before, after, user_id, is_biologist)
  require keeps_together(before, after)
  require before.status_on_record(bridge_id, week) == :occupied
  require after.status_on_record(bridge_id, week) != :occupied
  claim is_biologist
  claim every key, earlier in before.looks.contents() {
    every animal: Animal {
      if before.is_one_bridge(key.0, bridge_id)
          and week_of(earlier.day) == week
          and earlier.counted.of(animal) == :occupied {
        after.looks.row(key) is some(look)
          and (has_dismissal(look, user_id, animal) or has_move(look, user_id, earlier.day))
      }
    }
  }
}
