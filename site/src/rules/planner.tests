import ./company { Company }
import ./wardrobe

// The tag of the piece for each need, or a dash for a gap.
fn tags(company: Company) -> Text {
  planned = company.plan()
  planned.given.map(id => id.map(it => planned.pieces[it].tag) else "-").join(" ")
}

test "a dancer gives up the only skirt that fits someone else" {
  var company = Company()
  company.piece("wide", 60, 72)
  company.piece("narrow", 50, 66)
  company.dance([company.dancer("Ana", 66), company.dancer("Bea", 72)])
  expect tags(company) == "narrow wide"
}

test "a dancer keeps what she wore before, though someone listed earlier fits it better" {
  var company = Company()
  hers = company.piece("hers", 60, 72)
  company.piece("other", 64, 80)
  company.dance([company.dancer("Ana", 66), company.dancer("Bea", 72, wore: [hers])])
  expect tags(company) == "other hers"
}

test "dressing everyone matters more than what was worn before" {
  var company = Company()
  hers = company.piece("hers", 60, 72)
  company.piece("other", 60, 66)
  company.dance([company.dancer("Ana", 66, wore: [hers]), company.dancer("Bea", 72)])
  expect tags(company) == "other hers"
}

test "a piece changes hands only if there's time" {
  pause = each(179, 180)
  var company = Company()
  company.piece("red", 60, 72)
  company.dance([company.dancer("Ana", 66)], pause: pause)
  company.dance([company.dancer("Bea", 66)])
  expect tags(company) == if pause == 180 { "red red" } else { "red -" }
}

test "a dancer keeps her piece through the show, and nothing is shared without need" {
  var company = Company()
  (ana, bea) = (company.dancer("Ana", 66), company.dancer("Bea", 66))
  for tag in ["red", "blue"] { company.piece(tag, 60, 72) }
  for dancer in [ana, bea, bea, ana] { company.dance([dancer], pause: 600) }
  expect tags(company) == "red blue blue red"
}

test "a newcomer takes the spare, and not a piece that would go back and forth" {
  var company = Company()
  hers = company.piece("hers", 60, 72)
  company.piece("spare", 60, 72)
  (ana, bea) = (company.dancer("Ana", 66), company.dancer("Bea", 66, wore: [hers]))
  for dancer in [ana, bea, ana] { company.dance([dancer], pause: 600) }
  expect tags(company) == "spare hers spare"
}

test "a dancer moves to another set to free the one that fits someone else" {
  var company = Company(kinds: [:blouse, :skirt], matched: [:blouse, :skirt])
  for kind in [wardrobe.Kind.blouse, :skirt] {
    company.piece("rosa", 60, 72, kind: kind, set: "Rosa")
    company.piece("azul", 50, 66, kind: kind, set: "Azul")
  }

  company.dance([company.dancer("Ana", 66), company.dancer("Bea", 72)])
  expect tags(company) == "azul azul rosa rosa"
}

test "nobody goes without when each of four dancers has an outfit that fits" {
  var company = Company(kinds: [:blouse, :skirt], matched: [:blouse, :skirt])
  outfits = [
    ("Ana", (87, 87, 91), (68, 68, 73)),
    ("Bea", (87, 90, 91), (71, 73, 76)),
    ("Cata", (84, 87, 92), (69, 74, 77)),
    ("Dora", (83, 89, 94), (64, 66, 70)),
  ]
  company.dance(outfits.map(((name, chest, waist)) => {
    company.piece(name, chest.0, chest.2, kind: :blouse, set: name, measure: :chest)
    company.piece(name, waist.0, waist.2, set: name)
    company.dancer(name, waist.1, chest: chest.1)
  }))

  expect not tags(company).contains("-")
}

test "half an outfit doesn't spoil a whole one" {
  var company = Company(kinds: [:blouse, :skirt], matched: [:blouse, :skirt])
  company.piece("blouse", 60, 80, kind: :blouse, set: "Rosa")
  company.piece("skirt", 60, 70, set: "Rosa")
  company.dance([company.dancer("Ana", 78), company.dancer("Bea", 66)])
  expect tags(company) == "- - blouse skirt"
}

test "a line that has to match wears the set that dresses most of it" {
  var company = Company(matched: [:skirt], is_uniform: true)
  company.piece("rosa", 60, 72, set: "Rosa")
  for _ in 0..2 { company.piece("azul", 60, 80, set: "Azul") }
  company.dance(["Ana", "Bea", "Cleo"].map(name => company.dancer(name, 66)))
  expect tags(company) == "azul azul -"
}

test "a pin stays put though it costs a gap, and brings the rest of its set" {
  var company = Company(kinds: [:blouse, :skirt], matched: [:blouse, :skirt])
  company.piece("rosa", 60, 72, kind: :blouse, set: "Rosa")
  company.piece("azul", 60, 66, kind: :blouse, set: "Azul")
  company.piece("azul", 60, 66, set: "Azul")
  skirt = company.piece("rosa", 60, 72, set: "Rosa")
  (ana, bea) = (company.dancer("Ana", 66), company.dancer("Bea", 72))
  company.pin(company.dance([ana, bea]), ana, skirt)
  expect tags(company) == "rosa rosa - -"
}

test "a piece that's in repair, or is for another costume, isn't chosen" {
  var company = Company()
  (torn, foreign) = (company.piece("torn", 60, 72), company.piece("foreign", 60, 72))
  company.register.pieces[torn].is_in_repair = true
  company.register.pieces[foreign].costumes = []
  company.dance([company.dancer("Ana", 66)])
  expect tags(company) == "-"
}

// Here the search gains a piece in one round and loses it in the next, over and over.
test "a search that goes round in a circle ends, with the better of its plans" {
  var company = Company(kinds: [:blouse, :skirt], matched: [:blouse, :skirt])
  worn = company.piece("RB-1", 66, 72, kind: :blouse, set: "Rosa")
  company.piece("RB-2", 65, 71, kind: :blouse, set: "Rosa")
  company.piece("RF", 64, 71, set: "Rosa")
  company.piece("AB-1", 63, 68, kind: :blouse, set: "Azul")
  company.piece("AB-2", 67, 71, kind: :blouse, set: "Azul")
  company.piece("AF", 64, 69, set: "Azul")
  (ana, bea) = (company.dancer("Ana", 71, wore: [worn]), company.dancer("Bea", 67))
  (cata, dora) = (company.dancer("Cata", 69), company.dancer("Dora", 71))
  company.dance([bea, cata, dora])
  company.dance([cata, dora], pause: 45)
  company.dance([ana, cata])
  expect company.plan().given.count(id => id is not none) == 11
}

// Ana has the Rosa outfit just before Bea's four dances, or needs it just after them.
test "a dancer stays in one set through a run of dances, though she wore another before" {
  var company = Company(kinds: [:blouse, :skirt], matched: [:blouse, :skirt])
  rosa = [wardrobe.Kind.blouse, :skirt].map(kind => {
    company.piece("azul", 68, 76, kind: kind, set: "Azul")
    company.piece("rosa", 64, 72, kind: kind, set: "Rosa")
  })

  (ana, bea) = (company.dancer("Ana", 66), company.dancer("Bea", 70, wore: rosa))
  is_ana_first = each(true, false)
  if is_ana_first { company.dance([ana]) }
  for _ in 0..4 { company.dance([bea]) }
  if not is_ana_first { company.dance([ana]) }

  run = List.filled(8, "azul").join(" ")
  expect tags(company) == if is_ana_first { "rosa rosa {run}" } else { "{run} rosa rosa" }
}

test "a dancer wears her pinned skirt in the dances next to it, unless another is pinned there" {
  var company = Company()
  (hers, pinned) = (company.piece("hers", 64, 72), company.piece("pinned", 64, 72))
  bea = company.dancer("Bea", 70, wore: [hers])
  dances = List.filled_by(3, _ => company.dance([bea]))
  company.pin(dances[1], bea, pinned)
  expect tags(company) == "pinned pinned pinned"
  company.pin(dances[2], bea, hers)
  expect tags(company) == "pinned pinned hers"
}

test "a dancer still changes in a hurry if that fills a gap" {
  var company = Company()
  company.piece("small", 60, 70)
  company.piece("large", 70, 80)
  (ana, bea, cata) =
    (company.dancer("Ana", 62), company.dancer("Bea", 70), company.dancer("Cata", 78))
  for dancer in [ana, bea, bea, cata] { company.titled("Solo", [dancer], length: 200, pause: 15) }
  expect tags(company) == "small large small large"
}

test "a skirt is passed for the rest of a dancer's dances, though a pin keeps it from one" {
  var company = Company()
  skirt = company.piece("hers", 64, 72)
  (eva, bea) = (company.dancer("Eva", 65), company.dancer("Bea", 70, wore: [skirt]))
  for pause in [15, 600] { company.dance([eva, bea], pause: pause) }
  company.pin(company.dance([eva, bea]), eva, skirt)
  expect tags(company) == "- hers - hers hers -"
}

// Bea's solo is in a pinned skirt that the page wouldn't choose for her, so she can't keep it on.
test "a dancer is only passed what she wore before if she has the time to change into it" {
  pause = each(15, 180)
  var company = Company()
  (hers, solo) = (company.piece("hers", 64, 72), company.piece("solo", 50, 60))
  (eva, bea) = (company.dancer("Eva", 65), company.dancer("Bea", 70, wore: [hers]))
  company.pin(company.dance([bea], pause: pause), bea, solo)
  company.dance([eva, bea])
  expect tags(company) == if pause == 180 { "solo - hers" } else { "solo hers -" }
}

test "a pin that's held back still decides its dancer's set, where she has no other gap" {
  var company = Company(kinds: [:blouse, :skirt], matched: [:blouse, :skirt])
  blouse = company.piece("rosa", 60, 72, kind: :blouse, set: "Rosa")
  for _ in 0..2 { company.piece("rosa", 60, 72, set: "Rosa") }
  hers = company.piece("azul", 60, 72, set: "Azul")
  cast = [company.dancer("Eva", 65), company.dancer("Bea", 70, wore: [hers])]
  dance = company.dance(cast)
  for dancer in cast { company.pin(dance, dancer, blouse) }
  expect tags(company) == "rosa rosa - rosa"
}
