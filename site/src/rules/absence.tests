import ./company { Company }
import ./wardrobe { Costume, Kind }

fn casts(company: Company, absence: Absence) -> List<List<DancerId>> {
  recast(company.report(), absence).dances.map(dance => dance.cast.keys())
}

test "each dance goes to nobody, stays or goes to a substitute, who takes that place in the line" {
  var company = Company()
  (ana, bea, eva) =
    (company.dancer("Ana", 66), company.dancer("Bea", 66), company.dancer("Eva", 66))
  dances = List.filled_by(3, _ => company.dance([ana, bea]))
  company.dance([bea])

  absence =
    Absence { dancer: ana }.choosing(dances[1], :stays).choosing(dances[2], :substitute(eva))
  expect casts(company, absence) == [[bea], [ana, bea], [eva, bea], [bea]]
}

test "a substitute is given all of the dances that they aren't in, and the rest keep their choice" {
  var company = Company()
  (ana, bea, eva) =
    (company.dancer("Ana", 66), company.dancer("Bea", 66), company.dancer("Eva", 66))
  (first, second) = (company.dance([ana]), company.dance([ana, eva]))
  company.dance([bea])

  chosen = Absence { dancer: ana }.choosing(first, :stays).choosing(second, :substitute(bea))
  expect casts(company, chosen.giving_all(company.show(), eva)) == [[eva], [bea, eva], [bea]]
}

test "a dance goes to nobody once its substitute has been deleted or has joined it" {
  var company = Company()
  (ana, bea, eva) =
    (company.dancer("Ana", 66), company.dancer("Bea", 66), company.dancer("Eva", 66))
  absence = Absence { dancer: ana }
    .choosing(company.dance([ana]), :substitute(eva))
    .choosing(company.dance([ana, bea]), :substitute(bea))
  company.register.remove_dancer(eva)
  expect casts(company, absence) == [[], [bea]]
}

test "what's kept is pinned, and the absent dancer has just the pins that she had" {
  var company = Company()
  (small, large) = (company.piece("F-1", 64, 68), company.piece("F-2", 70, 74))
  (ana, bea) = (company.dancer("Ana", 66), company.dancer("Bea", 72))
  (first, second) = (company.dance([ana]), company.dance([ana, bea]))
  company.pin(first, ana, small)

  pins = recast(company.report(), Absence { dancer: ana }).pins
  company.pin(second, bea, large)
  expect pins == company.show().pins
}

test "a pin from an earlier time clashes with a piece that's kept, or with another such pin" {
  var company = Company()
  skirt = company.piece("F-1", 64, 72)
  (ana, cata, eva) =
    (company.dancer("Ana", 66), company.dancer("Cata", 66), company.dancer("Eva", 66))
  (first, second) = (company.dance([ana]), company.dance([ana]))
  company.pin(first, cata, skirt)
  company.pin(second, eva, skirt)

  (before, absence) = (company.report(), Absence { dancer: ana }.choosing(second, :substitute(eva)))
  expect clash_in(before, absence) is none
  expect clash_in(before, absence.choosing(first, :substitute(eva))) is none

  with_kept = clash_in(before, absence.choosing(first, :stays))
  expect with_kept?.pin.slot.dancer == eva and with_kept?.rival.slot.dancer == ana
  with_pin = clash_in(before, absence.choosing(first, :substitute(cata)))
  expect with_pin?.pin.slot.dancer == cata and with_pin?.rival.slot.dancer == eva
}

test "a pin from an earlier time clashes with a line that's in another set" {
  kinds: List<Kind> = [:skirt]
  var company = Company(kinds: kinds, matched: kinds, is_uniform: true)
  for tag in ["R-1", "R-2"] { company.piece(tag, 64, 72, set: "Rosa") }
  (ana, bea, eva) =
    (company.dancer("Ana", 66), company.dancer("Bea", 66), company.dancer("Eva", 66))
  dance = company.dance([ana, bea])
  blue = company.piece("A-1", 64, 72, set: "Azul")
  company.pin(dance, eva, blue)

  clash = clash_in(company.report(), Absence { dancer: ana }.choosing(dance, :substitute(eva)))
  expect clash?.pin.piece == blue and clash?.rival.slot.dancer == bea
}

test "only one dancer's pins in one dance are taken out, and not if she's in it" {
  var company = Company()
  skirt = company.piece("F-1", 64, 72)
  (ana, cata, eva) =
    (company.dancer("Ana", 66), company.dancer("Cata", 66), company.dancer("Eva", 66))
  (first, second) = (company.dance([ana]), company.dance([ana]))
  for (dance, dancer) in [(first, ana), (first, cata), (second, eva)] {
    company.pin(dance, dancer, skirt)
  }

  kept = company.show()
  company.pin(first, eva, skirt)
  company.costume = company.register.put_costume(Costume { name: "Veracruz", kinds: [:dress] })
  company.pin(first, eva, company.piece("V-1", 64, 72, kind: :dress))

  var show = company.show()
  expect has_old_pins(show, first, eva) and not has_old_pins(show, first, ana)
  for dancer in [eva, ana] { take_out_old_pins(edit show, first, dancer) }
  expect show == kept and not has_old_pins(show, first, eva)
}
