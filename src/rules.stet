// The rules that run after every change, whichever mutation made it. If one is broken, nothing is
// saved. `stet prove` shows that no mutation can break those that have a `proved require`.
//
// `rules` lists them under the headings of NOTES.md, and each has a function below, in that order.
// They don't call access.stet or `has_sighting`, so that a slip in the code can't be in them too.
part of state

pub State is saved_state.Stored {
  keeps_members = true
  keeps_jobs = true  // These are the background jobs that send mail, and not work on bridges.
  staff_role = Role.biologist.rank()  // The lowest rank for an export that takes `Staff`.

  fn rules(before: State, after: State, edit tx: Tx) {
    // A new table won't compile until it's listed here, as a reminder to give it rules.
    State {
      names: _,
      bridges: _,
      merged_into: _,
      history: _,
      looks: _,
      visit_requests: _,
      jobs: _,
      plans: _,
    } = after

    // People
    only_office_names_others(before, after, edit tx)

    // Reports
    reports_are_senders_own(before, after, edit tx)
    report_days_have_come(before, after, edit tx)
    report_changes_are_signed(before, after, edit tx)
    verdicts_match_changes(before, after, edit tx)
    only_biologist_dismisses(before, after, edit tx)
    only_biologist_moves_sightings(before, after, edit tx)
    others_only_withdraw_their_own(before, after, edit tx)
    only_sender_or_biologist_corrects(before, after, edit tx)

    // Bridges
    only_office_changes_bridges(before, after, edit tx)
    only_biologist_changes_reported_bridges(before, after, edit tx)
    bridge_edits_are_recorded(before, after, edit tx)
    history_is_signed_and_fixed(before, after, edit tx)
    bridge_numbers_differ(before, after, edit tx)

    // Merges
    only_biologist_merges(before, after, edit tx)
    merges_are_recorded_and_final(before, after, edit tx)

    // Visits, jobs and plans
    only_biologist_plans(before, after, edit tx)
    plans_are_never_edited(before, after, edit tx)
    jobs_are_in_empty_weeks(before, after, edit tx)

    // What those rules add up to. These are only proved, and the `if` leaves out the tests that
    // break a rule on purpose.
    if not tx.skips_proof {
      // An occupied week stays occupied. `occupied_weeks_stay_occupied` goes on to whole weeks from
      // these two. The first follows from `report_changes_are_signed`, `verdicts_match_changes`,
      // `only_biologist_dismisses` and `only_biologist_moves_sightings`, and the second from
      // `merges_are_recorded_and_final`.
      proved require sightings_stand_or_are_ruled_on(before, after, tx.user_id, is_biologist(tx))
      proved require keeps_together(before, after)

      // However a report is changed, none of the days that it has had is lost.
      proved require every key, earlier in before.looks.contents() {
        after.looks.row(key) is some(look) and keeps_its_days(earlier, look)
      }

      // A job is in empty weeks by its dates too, and by the reports themselves.
      proved require every id, job in after.jobs.contents() {
        before.jobs.row(id) == job or after.is_empty_throughout(job)
      }
    }
  }

  // Nothing is left without a bridge. A new release checks these on older data too. They have no
  // functions of their own, since the prover would then ask for them of any rows at all, and not of
  // what the mutations save.
  fn invariants(before: State, after: State, edit checks: Checks) {
    State { bridges, merged_into, looks, visit_requests, plans, .. } = after

    // An id that led to another merged one would leave its reports off every calendar.
    leads_straight = merged_into.all_changes(before.merged_into, (id, old_target, new_target) => {
      target = new_target else return true
      has_left = not bridges.has(id) and not after.has_duplicates(id)
      not after.is_merged(target) and (old_target is not none or has_left)
    })

    passed_merges =
      checks.keeps_rule("a duplicate leaves the list, and leads to the kept bridge", leads_straight)
    proved require passed_merges

    reports_have_bridges = looks.all_changes(before.looks, (key, old_look, _) => {
      old_look is not none or bridges.has(after.kept_id(key.0))
    })

    passed_reports =
      checks.keeps_rule("a report is about a bridge on the list", reports_have_bridges)
    proved require passed_reports

    only_leaves_by_merge = bridges.all_changes(
      before.bridges,
      (id, _, _) => bridges.has(id) or bridges.has(after.kept_id(id)) or not after.has_looks(id),
    )
    passed_removals =
      checks.keeps_rule("a bridge that has reports only leaves by a merge", only_leaves_by_merge)
    proved require passed_removals

    // One request for a bridge that's gone would stop the list of visits for everyone.
    visits_have_bridges = visit_requests.all_changes(
      before.visit_requests,
      (key, old_request, _) => { old_request is not none or bridges.has(key.0) },
    )
      and bridges.all_changes(before.bridges, (id, _, _) => {
        bridges.has(id) or visit_requests.count_under(id) == 0
      })

    passed_visits =
      checks.keeps_rule("a visit is wanted at a bridge on the list", visits_have_bridges)
    proved require passed_visits

    // The lists of plans and visits go bridge by bridge, and would miss one that had no bridge.
    plans_have_bridges = plans.all_new_values(
      before.plans,
      plan => plan.bridge_id,
      id => bridges.has(after.kept_id(id)),
    )
      and bridges.all_changes(before.bridges, (id, _, _) => {
        bridges.has(id) or bridges.has(after.kept_id(id)) or not after.has_plans(id)
      })

    passed_plans = checks.keeps_rule("a plan is at a bridge on the list", plans_have_bridges)
    proved require passed_plans
  }
}

fn is_office(tx: Tx) -> Bool { tx.role >= Role.biologist.rank() }
fn is_biologist(tx: Tx) -> Bool { tx.role == Role.biologist.rank() }

// ## People

fn only_office_names_others(before: State, after: State, edit tx: Tx) {
  holds = is_office(tx) or after.names.all_changes(before.names, (id, _, _) => id == tx.user_id)
  tx.guard_rule("only the office can set someone else's name", holds)
}

// ## Reports

fn reports_are_senders_own(before: State, after: State, edit tx: Tx) {
  holds = after.looks.all_new_values(before.looks, look => look.reporter_id, id => id == tx.user_id)
  passed = tx.keeps_rule("nobody reports in someone else's name", holds)
  proved require passed
}

// The mutations go by the office's time zone. No zone is a whole day ahead of UTC.
fn report_days_have_come(before: State, after: State, edit tx: Tx) {
  holds = after.looks.all_new_values(
    before.looks,
    look => look.day,
    day => day <= time.date(tx.now + 24h),
  )
  tx.guard_rule("nobody reports a day that hasn't come", holds)
}

fn report_changes_are_signed(before: State, after: State, edit tx: Tx) {
  holds = after.looks.all_changes(before.looks, (_, old_look, new_look) => {
    look = new_look else return false
    earlier = old_look else return is_new(look)
    is_same_report(earlier, look)
      and (is_review_by(tx, earlier, look) or is_correction_by(tx, earlier, look))
  })

  passed = tx.keeps_rule("a report only changes by a signed review or correction", holds)
  proved require passed
}

fn is_new(look: Look) -> Bool {
  look.counted == look.found and look.reviews.is_empty() and look.corrections.is_empty()
}

// Whether they agree in all that neither a review nor a correction may change.
fn is_same_report(earlier: Look, look: Look) -> Bool {
  (look.found, look.reported_at) == (earlier.found, earlier.reported_at)
    and look.note == earlier.note
    and look.reporter_id == earlier.reporter_id
    and look.import_id == earlier.import_id
}

// Whether `look` has one more review than `earlier`, with the same day and corrections.
fn is_review_by(tx: Tx, earlier: Look, look: Look) -> Bool {
  review = look.reviews.last() else return false
  review.reviewer_id == tx.user_id
    and review.at == tx.now
    and look.reviews[..look.reviews.size - 1] == earlier.reviews[..]
    and look.day == earlier.day
    and look.corrections == earlier.corrections
}

// Whether `look` has one more correction than `earlier`, from its day to another, and the same
// reviews.
fn is_correction_by(tx: Tx, earlier: Look, look: Look) -> Bool {
  correction = look.corrections.last() else return false
  correction.corrector_id == tx.user_id
    and correction.at == tx.now
    and look.corrections[..look.corrections.size - 1] == earlier.corrections[..]
    and (correction.from, correction.to) == (earlier.day, look.day)
    and look.day != earlier.day
    and look.reviews == earlier.reviews
}

fn verdicts_match_changes(before: State, after: State, edit tx: Tx) {
  holds = after.looks.all_changes(before.looks, (_, old_look, new_look) => {
    (some(earlier), some(look)) = (old_look, new_look) else return true
    if look.reviews.size == earlier.reviews.size { return look.counted == earlier.counted }
    review = look.reviews.last() else return false
    (review.birds is not none or review.bats is not none)
      and explains(review.birds, look.found.birds, earlier.counted.birds, look.counted.birds)
      and explains(review.bats, look.found.bats, earlier.counted.bats, look.counted.bats)
  })

  passed = tx.keeps_rule("a review's verdicts are just what it changed", holds)
  proved require passed
}

// Whether a verdict on one animal, or the lack of one, is what took it from `was` to `now`.
fn explains(verdict: Verdict?, found: Status, was: Status, now: Status) -> Bool {
  match verdict {
    none => now == was
    some(:dismiss) => was == :occupied and now == :unchecked
    some(:withdraw) => was == :empty and now == :unchecked
    some(:restore) => was == :unchecked and now != :unchecked and now == found
  }
}

fn only_biologist_dismisses(before: State, after: State, edit tx: Tx) {
  holds = after.looks.all_changes(before.looks, (_, old_look, new_look) => {
    is_biologist(tx) or Animal.all.all(animal => {
      old_look?.counted.of(animal) != :occupied or new_look?.counted.of(animal) == :occupied
    })
  })

  passed = tx.keeps_rule("only the biologist can dismiss a sighting", holds)
  proved require passed
}

fn only_biologist_moves_sightings(before: State, after: State, edit tx: Tx) {
  holds = after.looks.all_changes(before.looks, (_, old_look, new_look) => {
    (some(earlier), some(look)) = (old_look, new_look) else return true
    is_biologist(tx)
      or week_of(look.day) == week_of(earlier.day)
      or Animal.all.all(animal => earlier.counted.of(animal) != :occupied)
  })

  passed = tx.keeps_rule("only the biologist moves a sighting to another week", holds)
  proved require passed
}

fn others_only_withdraw_their_own(before: State, after: State, edit tx: Tx) {
  holds = after.looks.all_changes(before.looks, (_, old_look, new_look) => {
    (some(earlier), some(look)) = (old_look, new_look) else return true
    is_biologist(tx) or (earlier.reporter_id == tx.user_id and restores_nothing(earlier, look))
  })

  passed = tx.keeps_rule("anyone else can only withdraw their own finding", holds)
  proved require passed
}

fn restores_nothing(earlier: Look, look: Look) -> Bool {
  Animal.all.all(animal => {
    earlier.counted.of(animal) != :unchecked or look.counted.of(animal) == :unchecked
  })
}

fn only_sender_or_biologist_corrects(before: State, after: State, edit tx: Tx) {
  holds = after.looks.all_changes(before.looks, (_, old_look, new_look) => {
    (some(earlier), some(look)) = (old_look, new_look) else return true
    look.day == earlier.day
      or (earlier.import_id is none and (is_biologist(tx) or earlier.reporter_id == tx.user_id))
  })

  passed =
    tx.keeps_rule("only its sender or the biologist corrects a look, and never an import's", holds)
  proved require passed
}

// ## Bridges

fn only_office_changes_bridges(before: State, after: State, edit tx: Tx) {
  holds = after.bridges.all_changes(before.bridges, (_, _, _) => is_office(tx))
  passed = tx.keeps_rule("only the office can change a bridge", holds)
  proved require passed
}

// People know a bridge by its details, so whoever changes those can part it from its sightings.
fn only_biologist_changes_reported_bridges(before: State, after: State, edit tx: Tx) {
  holds = after.bridges.all_changes(before.bridges, (id, old_bridge, _) => {
    is_biologist(tx) or old_bridge is none or not before.has_looks(id)
  })

  passed = tx.keeps_rule("only the biologist can change a reported bridge", holds)
  proved require passed
}

fn bridge_edits_are_recorded(before: State, after: State, edit tx: Tx) {
  holds = after.bridges.all_changes(before.bridges, (id, old_bridge, new_bridge) => {
    (some(was), some(now)) = (old_bridge, new_bridge) else return true
    was == now or new_deeds(before, after, id).has(:edited(was, now))
  })

  passed = tx.keeps_rule("every edit of a bridge is recorded", holds)
  proved require passed
}

fn history_is_signed_and_fixed(before: State, after: State, edit tx: Tx) {
  holds = after.history.all_changes(before.history, (_, old_event, new_event) => {
    (none, some(event)) = (old_event, new_event) else return false
    event.author_id == tx.user_id and event.at == tx.now
  })

  passed = tx.keeps_rule("the history is signed, and never changed", holds)
  proved require passed
}

fn bridge_numbers_differ(before: State, after: State, edit tx: Tx) {
  holds = after.bridges.all_new_values(
    before.bridges,
    bridge => number_key(bridge.number),
    key => after.bridges.count_by(it => it.number, key) <= 1,
  )

  passed = tx.keeps_rule("no bridge is given another's number", holds)
  proved require passed
}

// Returns what a change has added to the history that's saved under this id.
fn new_deeds(before: State, after: State, id: Str) -> List<Deed> {
  claim every key, event in after.history.contents() {
    if key.0 == id and not before.history.has(key) { result.has(event.deed) }
  }

  added = after.events_under(id).filter(((key, _)) => not before.history.has(key))
  added.map(((_, event)) => copy event.deed)
}

// ## Merges

fn only_biologist_merges(before: State, after: State, edit tx: Tx) {
  holds = after.merged_into.all_changes(before.merged_into, (_, _, _) => is_biologist(tx))
  passed = tx.keeps_rule("only the biologist merges bridges", holds)
  proved require passed
}

// A duplicate only moves on when the bridge that it's part of is merged in turn.
fn merges_are_recorded_and_final(before: State, after: State, edit tx: Tx) {
  holds = after.merged_into.all_changes(before.merged_into, (id, old_target, new_target) => {
    target = new_target else return false
    if old_target is some(earlier) {
      after.kept_id(earlier) == target
    } else {
      records_merge(before, after, id, target)
    }
  })

  passed = tx.keeps_rule("a merge is recorded, and never undone", holds)
  proved require passed
}

pub fn records_merge(before: State, after: State, duplicate_id: Str, kept_id: Str) -> Bool {
  new_deeds(before, after, duplicate_id).any(deed => {
    deed is :merged(duplicate, kept, _)
      and before.bridges.get(duplicate_id) == duplicate
      and before.bridges.get(kept_id) == kept
  })
}

// ## Visits, jobs and plans

fn only_biologist_plans(before: State, after: State, edit tx: Tx) {
  holds = after.visit_requests.all_changes(before.visit_requests, (_, _, _) => is_biologist(tx))
    and after.jobs.all_changes(before.jobs, (_, _, _) => is_biologist(tx))
    and after.plans.all_changes(before.plans, (_, _, _) => is_biologist(tx))

  passed = tx.keeps_rule("only the biologist plans visits and jobs", holds)
  proved require passed
}

fn plans_are_never_edited(before: State, after: State, edit tx: Tx) {
  holds = after.plans.all_changes(before.plans, (_, old_plan, new_plan) => {
    old_plan is none or new_plan is none or old_plan == new_plan
  })

  passed = tx.keeps_rule("a plan is never edited", holds)
  proved require passed
}

// A sighting that comes later is saved all the same, and the job is then shown as a conflict.
fn jobs_are_in_empty_weeks(before: State, after: State, edit tx: Tx) {
  holds = after.jobs.all_changes(before.jobs, (_, _, new_job) => {
    job = new_job else return true
    after.fold_looks(job.bridge_id).first_obstacle(job.span()) is none
  })

  passed = tx.keeps_rule("a job is only scheduled in empty weeks", holds)
  proved require passed
}

// ## A look keeps every day that it has had

spec fn day_sent(look: Look) -> time.Date {
  if look.corrections.first() is some(first) { first.from } else { look.day }
}

spec fn keeps_its_days(earlier: Look, look: Look) -> Bool {
  day_sent(look) == day_sent(earlier)
    and look.corrections.size >= earlier.corrections.size
    and look.corrections[..earlier.corrections.size] == earlier.corrections[..]
}

// ## A week that was occupied stays occupied

// Whether each sighting that counted still does, in the same week, unless the biologist has just
// dismissed it or moved it.
spec fn sightings_stand_or_are_ruled_on(
  before: State,
  after: State,
  user_id: Str,
  is_biologist: Bool,
) -> Bool {
  every key, earlier in before.looks.contents() {
    after.looks.row(key) is some(look) and every animal: Animal {
      if earlier.counted.of(animal) == :occupied {
        (look.counted.of(animal) == :occupied and week_of(look.day) == week_of(earlier.day))
          or (is_biologist
            and (has_dismissal(look, user_id, animal) or has_move(look, user_id, earlier.day)))
      }
    }
  }
}

// Whether each report is still at every bridge that it was at.
spec fn keeps_together(before: State, after: State) -> Bool {
  every id: Text {
    every other_id: Text {
      if before.is_one_bridge(id, other_id) { after.is_one_bridge(id, other_id) }
    }
  }
}

spec fn has_dismissal(look: Look, user_id: Str, animal: Animal) -> Bool {
  look.reviews.last() is some(review)
    and review.reviewer_id == user_id
    and (if animal == :birds { review.birds } else { review.bats }) == some(:dismiss)
}

spec fn has_move(look: Look, user_id: Str, from: time.Date) -> Bool {
  look.corrections.last() is some(correction)
    and correction.corrector_id == user_id
    and (correction.from, correction.to) == (from, look.day)
    and week_of(look.day) != week_of(from)
}

// A change only ends a week's being occupied if the biologist dismisses every sighting in it, or
// corrects its day to another week.
pub proof fn occupied_weeks_stay_occupied(
  before: State,
  after: State,
  user_id: Str,
  is_biologist: Bool,
  bridge_id: Str,
  week: Week,
) {
  require sightings_stand_or_are_ruled_on(before, after, user_id, is_biologist)
  require keeps_together(before, after)
  require before.status_on_record(bridge_id, week) == :occupied
  require after.status_on_record(bridge_id, week) != :occupied
  claim is_biologist
  claim every key, earlier in before.looks.contents() {
    every animal: Animal {
      if before.is_one_bridge(key.0, bridge_id)
          and week_of(earlier.day) == week
          and earlier.counted.of(animal) == :occupied {
        after.looks.row(key) is some(look)
          and (has_dismissal(look, user_id, animal) or has_move(look, user_id, earlier.day))
      }
    }
  }
}
