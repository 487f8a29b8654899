// Who goes without when there aren't enough pieces, in whichever order the cast was entered.
import test_tabs { BrowserTab, css, wait }
import ./rules/company { Company }
import ./rules/wardrobe { DancerId, Kind }
import ./visit { open }

with test_tabs

// Counting `order` up from 0 gives each order of two dancers, or of three.
fn entered(cast: [DancerId], order: Size) -> List<DancerId> {
  turned = cast[order % cast.size..] + cast[..order % cast.size]
  if order < cast.size { turned } else { turned.reversed() }
}

fn gaps(tab: BrowserTab) -> List<Text> {
  tab.visit("/?tab=gaps")
  tab.texts(css(".gaps .headline"))
}

// The tags on a dancer's rack list, dance by dance.
fn worn_by(tab: BrowserTab, name: Str) -> List<Text> {
  tab.visit("/?tab=racks")
  tab.texts(css("[aria-label={name}] .items b"))
}

test "the only skirt goes to the dancer who needs it for two dances, whoever wore it before" {
  set_time_limit(120s)
  var company = Company()
  skirt = company.piece("F-1", 64, 72)
  eva = company.dancer("Eva", 65, wore: if each(false, true) { [skirt] } else { [] })
  bea = company.dancer("Bea", 70)
  company.titled("La Negra", entered([eva, bea], each(0..2)), pause: 15)
  company.titled("Jarabe", [bea])

  tab = open(company, "/")
  expect gaps(tab) == ["Eva has no skirt in La Negra"]
  expect tab.texts(css(".gaps small")) == [
    "The closest is F-1. Bea has it in this dance. Bea has it in Jarabe, which leaves 0:15 for a handover that takes 3:00.",
  ]
  expect worn_by(tab, "Bea") == ["F-1", "F-1"]
}

// Eva and Bea dance together, and only Bea has worn F-1.
fn one_skirt(order: Size, is_eva_pinned: Bool = false) -> Company {
  var company = Company()
  skirt = company.piece("F-1", 64, 72)
  (eva, bea) = (company.dancer("Eva", 65), company.dancer("Bea", 70, wore: [skirt]))
  dance = company.titled("La Negra", entered([eva, bea], order))
  if is_eva_pinned { company.pin(dance, eva, skirt) }
  company
}

test "a dancer doesn't lose her own skirt to a newcomer" {
  tab = open(one_skirt(each(0..2)), "/")
  expect gaps(tab) == ["Eva has no skirt in La Negra"]
  expect tab.texts(css(".gaps small")) == ["The closest is F-1. Bea has it in this dance."]
  expect worn_by(tab, "Bea") == ["F-1"]
}

test "two dancers don't each move down a skirt to dress a newcomer" {
  set_time_limit(120s)
  var company = Company()
  (first, second) = (company.piece("F-1", 64, 70), company.piece("F-2", 68, 76))
  eva = company.dancer("Eva", 65)
  (ana, bea) = (company.dancer("Ana", 69, wore: [first]), company.dancer("Bea", 74, wore: [second]))
  company.titled("La Negra", entered([eva, ana, bea], each(0..6)))

  tab = open(company, "/")
  expect gaps(tab) == ["Eva has no skirt in La Negra"]
  expect worn_by(tab, "Ana") == ["F-1"] and worn_by(tab, "Bea") == ["F-2"]
}

test "a newcomer isn't dressed in one dancer's blouse and another's skirt" {
  set_time_limit(120s)
  var company = Company(kinds: [:blouse, :skirt])
  b1 = company.piece("B-1", 84, 90, kind: :blouse, measure: :chest)
  b2 = company.piece("B-2", 92, 98, kind: :blouse, measure: :chest)
  (f1, f2) = (company.piece("F-1", 64, 70), company.piece("F-2", 72, 78))
  eva = company.dancer("Eva", 74, chest: 86)
  ana = company.dancer("Ana", 66, wore: [b1, f1], chest: 86)
  bea = company.dancer("Bea", 74, wore: [b2, f2], chest: 94)
  company.titled("La Negra", entered([eva, ana, bea], each(0..6)))

  tab = open(company, "/")
  expect gaps(tab) == ["Eva has no blouse in La Negra", "Eva has no skirt in La Negra"]
  expect worn_by(tab, "Ana") == ["B-1", "F-1"] and worn_by(tab, "Bea") == ["B-2", "F-2"]
}

test "a dancer has her own outfit in both dances, whether it matches on her or along the line" {
  set_time_limit(120s)
  kinds: List<Kind> = [:blouse, :skirt]
  var company = Company(kinds: kinds, matched: kinds, is_uniform: each(false, true))
  blouse = company.piece("RB", 84, 92, kind: :blouse, set: "Rosa", measure: :chest)
  skirt = company.piece("RF", 64, 72, set: "Rosa")
  eva = company.dancer("Eva", 65, chest: 86)
  bea = company.dancer("Bea", 70, wore: [blouse, skirt], chest: 88)
  cast = entered([eva, bea], each(0..2))
  for title in ["La Negra", "Jarabe"] { company.titled(title, cast, pause: 15) }

  tab = open(company, "/")
  expect gaps(tab) == [
    "Eva has no blouse in La Negra",
    "Eva has no skirt in La Negra",
    "Eva has no blouse in Jarabe",
    "Eva has no skirt in Jarabe",
  ]
  expect worn_by(tab, "Bea") == ["RB", "RF", "RB", "RF"]
}

test "a skirt that can't change hands in time stays with its wearer, and the handover is flagged" {
  var company = Company()
  skirt = company.piece("F-1", 64, 72)
  company.titled("La Negra", [company.dancer("Eva", 65)], pause: 30)
  company.titled("Jarabe", [company.dancer("Bea", 70, wore: [skirt])])

  tab = open(company, "/")
  expect gaps(tab) == ["Eva has no skirt in La Negra"] and worn_by(tab, "Bea") == ["F-1"]
  tab.click("Handovers 1")
  expect tab.texts(css(".too-quick strong")) == ["F-1 can't get from Eva to Bea in time."]
  expect tab.texts(css(".missed")) == ["Eva"]

  tab.click("Add 2:30 to the pause for F-1")
  expect gaps(tab) == [] and worn_by(tab, "Eva") == ["F-1"] and worn_by(tab, "Bea") == ["F-1"]
}

test "the ticket is for the newcomer who goes without" {
  var company = one_skirt(each(0..2))
  company.piece("F-2", 58, 64, allowance: 2)

  tab = open(company, "/")
  expect gaps(tab) == ["Eva has no skirt in La Negra"]
  wait(1s)
  expect tab.texts(css(".ticket h3, .stitch, .fills li")) == [
    "F-2 White skirt",
    "Let the waist out by 1 cm, so that it fits 59–65 cm",
    "Fills Eva's skirt in La Negra",
  ]

  tab.click("Mark F-2 as done")
  expect worn_by(tab, "Eva") == ["F-2"] and worn_by(tab, "Bea") == ["F-1"]
}

test "a pin doesn't give way to the dancer who wore the skirt before" {
  tab = open(one_skirt(each(0..2), is_eva_pinned: true), "/")
  expect gaps(tab) == ["Bea has no skirt in La Negra"] and worn_by(tab, "Eva") == ["F-1"]
}

test "a dancer still gives up her own skirt if that dresses everyone" {
  set_time_limit(120s)
  var company = one_skirt(each(0..2))
  company.piece("F-2", 68, 76)

  tab = open(company, "/")
  expect gaps(tab) == [] and worn_by(tab, "Eva") == ["F-1"] and worn_by(tab, "Bea") == ["F-2"]
}
