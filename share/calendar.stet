// Folds the looks of every year onto one calendar.
import time { Date }
import ./weeks { Span, Week, week_after, week_of, weeks_in_year, weeks_until }

pub type Animal = birds | bats

pub table Status | label: Str {
  unchecked      | "Unchecked"
  empty          | "Empty"
  occupied       | "Occupied"
}

// What's known about each animal, from one look or from all the looks in a week.
pub data Findings { birds: Status = :unchecked, bats: Status = :unchecked }

pub fn Findings.of(self, animal: Animal) -> Status {
  match animal {
    :birds => @birds
    :bats => @bats
  }
}

pub fn Findings.has_sighting(self) -> Bool {
  claim result == any animal: Animal { @of(animal) == :occupied }

  @birds == :occupied or @bats == :occupied
}

pub table overall(birds: Status, bats: Status) -> Status {
  :occupied | _         => :occupied
  _         | :occupied => :occupied
  :empty    | :empty    => :empty
  _         | _         => :unchecked
}

// A sighting outweighs any number of empty looks.
table pooled(known: Status, found: Status) -> Status {
  :occupied  | _          => :occupied
  _          | :occupied  => :occupied
  :unchecked | :unchecked => :unchecked
  _          | _          => :empty
}

// What one look tells the calendar.
pub data Observation { day: Date, findings: Findings }

pub data Calendar { weeks: [Findings; weeks_in_year] }

pub fn Calendar.status(self, week: Week) -> Status {
  overall(@weeks[week].birds, @weeks[week].bats)
}

pub fn Calendar.count(self, status: Status) -> Int {
  @weeks.count(findings => overall(findings.birds, findings.bats) == status)
}

// Returns the first of these weeks in which no work may be done, if there is one.
pub fn Calendar.first_obstacle(self, span: Span) -> Week? {
  claim (result is none) == every week: Week { not span.has(week) or @status(week) == :empty }

  for count in 0..span.length {
    invariant every week: Week {
      weeks_until(span.first, week) >= count or @status(week) == :empty
    }

    week = week_after(span.first, count)
    if @status(week) != :empty { return week }
  }

  none
}

// Whether any look in this week, of any year, found that.
pub spec fn was_found(looks: [Observation], week: Week, animal: Animal, status: Status) -> Bool {
  any look in looks {
    week_of(look.day) == week and look.findings.of(animal) == status
  }
}

spec fn status_by(looks: [Observation], week: Week, animal: Animal) -> Status {
  if was_found(looks, week, animal, :occupied) { return :occupied }
  if was_found(looks, week, animal, :empty) { :empty } else { :unchecked }
}

pub fn fold(looks: [Observation]) -> Calendar {
  // A week is occupied just if either animal was ever seen in it.
  claim every week: Week {
    (result.status(week) == :occupied)
      == (was_found(looks, week, :birds, :occupied) or was_found(looks, week, :bats, :occupied))
  }

  // Any other week is empty just if it was checked for both.
  claim every week: Week {
    if result.status(week) != :occupied {
      (result.status(week) == :empty)
        == (was_found(looks, week, :birds, :empty) and was_found(looks, week, :bats, :empty))
    }
  }

  // The same goes for each animal by itself, which is what a crew is told to check for.
  claim every week: Week {
    every animal: Animal {
      result.weeks[week].of(animal) == status_by(looks, week, animal)
    }
  }

  var calendar = Calendar { weeks: [Findings {}; weeks_in_year] }
  for done, look in looks {
    invariant every week: Week {
      every animal: Animal {
        calendar.weeks[week].of(animal) == status_by(looks[..done], week, animal)
      }
    }

    edit known = calendar.weeks[week_of(look.day)]
    known.birds = pooled(known.birds, look.findings.birds)
    known.bats = pooled(known.bats, look.findings.bats)
  }

  calendar
}

// How well a window is backed: each of its weeks was found empty of each animal in at least this
// many different years.
pub fn fewest_years_checked(looks: [Observation], window: Span) -> Int {
  counts = window.weeks().flat_map(week => Animal.all.map(it => years_empty(looks, week, it)))
  counts.min() else panic("a window has a week")
}

fn years_empty(looks: [Observation], week: Week, animal: Animal) -> Int {
  empty = looks.filter(look => week_of(look.day) == week and look.findings.of(animal) == :empty)
  Set.of(empty.map(look => look.day.year)).size
}
