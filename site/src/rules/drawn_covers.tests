// Drawn companies in which a dancer is out, with a drawn choice for each dance.
import random
import ./absence { Absence, Choice, clash_in }
import ./company { Company }
import ./cover { Cover, cover_for }
import ./pins { held_back }
import ./report { Report }
import ./show { Slot }
import ./worlds { crowded_world, fitted_world, small_worlds }

pub data Case { company: Company, before: Report, absence: Absence }

// Two understudies join the company, and one of them often takes every dance. Now and then a
// substitute has a pin from an earlier time.
fn case_in(take company: Company, seed: u32) -> Case? {
  var rng = random.new(seed)
  cast = company.show().dances.flat_map(dance => dance.cast.keys())
  if cast.is_empty() { return none }

  pieces = company.register.pieces.keys()
  for name in ["Eva", "Dora"] {
    body = copy company.register.dancers[cast[rng.below(cast.size)]].body
    id = company.dancer(name, 66, wore: pieces.filter(_ => rng.below(4) == 0))
    company.register.dancers[id].body = body
  }

  dancers = company.register.dancers.keys()
  var absence = Absence { dancer: cast[rng.below(cast.size)] }
  for dance in company.show().dances {
    others = dancers.filter(id => not dance.cast.has(id))
    other = Choice.substitute(others[rng.below(others.size)])
    absence.choices[dance.id] = [:nobody, :stays, other, other, other][rng.below(5)]
  }

  if rng.below(3) == 0 {
    absence = absence.giving_all(company.show(), dancers[dancers.size - 1])
  }

  for dance in company.show().dances {
    :substitute(dancer) = absence.choice_in(company.register, dance) else continue
    if pieces.is_empty() or rng.below(6) > 0 { continue }

    piece = pieces[rng.below(pieces.size)]
    (costume, kind) = (dance.cast[absence.dancer], copy company.register.pieces[piece].kind)
    slot = Slot { dance: dance.id, dancer, costume, kind }
    company.register.shows[company.show_id].pins[slot] = piece
  }

  Case { before: company.report(), company, absence }
}

// These include the cases that the page refuses.
pub fn all_cases(seed: u32) -> List<Case> {
  companies = small_worlds(seed) + [crowded_world(seed), fitted_world(seed)]
  companies.filter_map(company => case_in(company, seed))
}

pub fn Case.is_allowed(self) -> Bool {
  held_back(@before).is_empty() and clash_in(@before, @absence) is none
}

pub fn allowed_cases(seed: u32) -> List<Case> { all_cases(seed).filter(it => it.is_allowed()) }

pub fn cover_in(case: Case) -> Cover {
  cover_for(case.before, case.company.show_id, case.absence) else panic("it was refused")
}

// The company once the cover has been confirmed.
pub fn confirmed(case: Case) -> Company {
  var company = case.company
  if not cover_in(case).revision.confirm(edit company.register) { panic("it wasn't confirmed") }
  company
}
