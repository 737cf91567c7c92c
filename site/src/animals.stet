// How the page names and draws birds, bats and what's known about them.
import icons { Icon }
import ../../share/calendar { Animal, Findings, Status }

pub table animal_title(animal: Animal) -> Str {
  :birds => "Birds"
  :bats  => "Bats"
}

// Such as "birds and bats", for a week that's unchecked.
pub fn animals_to_check(findings: Findings) -> Text {
  Animal.all.filter(animal => findings.of(animal) == :unchecked).map(it => it.name).join(" and ")
}

// The icon set has no bat.
pub view AnimalIcon(animal: Animal) {
  match animal {
    :birds => <Icon name={icons.bird}/>
    :bats => <svg class="bat" viewBox="0 0 24 24" aria-hidden="true">
      <path d="M10 6l1 2h2l1-2 .6 4C17 9.5 18.5 8 19 6c2.5 2 3.5 5 3 8.5-1.5-1.5-3.5-1.2-4.5 1-1.8-1.2-4-.5-5.5 3-1.5-3.5-3.7-4.2-5.5-3-1-2.2-3-2.5-4.5-1C1.5 11 2.5 8 5 6c.5 2 2 3.5 4.4 4z"/>
    </svg>
  }
}

pub view StatusLabel(status: Status) {
  <span class="finding is-{status.name}">{status.label}</span>
}
