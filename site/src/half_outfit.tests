// What the page says of a dancer who has half of an outfit, when another set is within reach.
import test_tabs { css }
import ./rules/company { Company }
import ./rules/wardrobe { PieceId }
import ./visit { open_gaps, saved }

with test_tabs

fn blouse_and_skirt() -> Company {
  Company(kinds: [:blouse, :skirt], matched: [:blouse, :skirt])
}

fn blouse(
  edit company: Company,
  tag: Str,
  low: Int,
  high: Int,
  set: Text,
  allowance: Int = 0,
) -> ignorable PieceId {
  company.piece(tag, low, high, kind: :blouse, set: set, allowance: allowance, measure: :chest)
}

// Ana dances in Rosa, and Bea follows her after 0:30.
fn ana_then_bea(chest: Int = 88, is_azul_pinned: Bool = false) -> Company {
  var company = blouse_and_skirt()
  blouse(edit company, "RB", 84, 92, "Rosa")
  company.piece("RF", 64, 72, set: "Rosa")
  azul = blouse(edit company, "AB", 88, 96, "Azul")
  company.piece("AF", 76, 84, set: "Azul")
  company.titled("La Negra", [company.dancer("Ana", 66, chest: 86)])
  bea = company.dancer("Bea", 68, chest: chest)
  jarabe = company.titled("Jarabe", [bea])
  if is_azul_pinned { company.pin(jarabe, bea, azul) }
  company
}

test "each piece of an outfit that can't change hands in time is flagged" {
  tab = open_gaps(ana_then_bea())
  expect tab.texts(css(".gaps .headline")) == ["Bea has no skirt in Jarabe"]

  tab.click("Handovers 2")
  expect tab.texts(css(".too-quick strong"))
    == ["RB can't get from Ana to Bea in time.", "RF can't get from Ana to Bea in time."]
  reason = "There's 0:30 between La Negra and Jarabe, and it takes 3:00."
  expect tab.texts(css(".too-quick p")) == [reason, reason]
  expect tab.texts(css(".missed")) == ["Bea", "Bea"]

  tab.click("Add 2:30 to the pause for {each("RB", "RF")}")
  expect tab.count(css(".too-quick")) == 0 and tab.is_visible("Gaps")
  expect tab.texts(css("tbody tr"))
    == ["RB blouse Ana La Negra Bea Jarabe 3:00 0:00", "RF skirt Ana La Negra Bea Jarabe 3:00 0:00"]
}

test "an outfit isn't flagged if it's against her pin, or doesn't fit her" {
  company = each(ana_then_bea(is_azul_pinned: true), ana_then_bea(chest: 94))
  tab = open_gaps(company)
  expect tab.texts(css(".gaps .headline")) == ["Bea has no skirt in Jarabe"]
  tab.click("Handovers")
  expect tab.is_visible("No piece has to change hands in this show.")
}

test "a skirt from another set than her pinned blouse is said not to match, and gets no ticket" {
  var company = blouse_and_skirt()
  ana = company.dancer("Ana", 66, chest: 86)
  company.pin(company.titled("La Negra", [ana]), ana, blouse(edit company, "RB", 84, 92, "Rosa"))
  company.piece("AF", 64, 72, set: "Azul", allowance: 4)
  tab = open_gaps(company)
  expect tab.texts(css(".gaps small")) == ["The closest is AF. It doesn't match RB."]
  expect tab.is_visible("No alteration was found that would fill a gap.")
}

test "a set that would dress the whole line is flagged" {
  var company = Company(matched: [:skirt], is_uniform: true)
  company.piece("R-1", 60, 66, set: "Rosa")
  company.piece("R-2", 70, 76, set: "Rosa")
  company.piece("A-1", 65, 68, set: "Azul")
  company.titled("La Negra", [company.dancer("Ana", 62), company.dancer("Bea", 72)])
  company.titled("Jarabe", [company.dancer("Cata", 66), company.dancer("Dora", 74)])
  tab = open_gaps(company)
  expect tab.texts(css(".gaps .headline")) == ["Dora has no skirt in Jarabe"]

  tab.click("Handovers 2")
  expect tab.texts(css(".too-quick strong"))
    == ["R-1 can't get from Ana to Cata in time.", "R-2 can't get from Bea to Dora in time."]

  tab.click("Add 2:30 to the pause for R-1")
  expect tab.count(css(".too-quick")) == 0 and tab.is_visible("Gaps")
  expect tab.texts(css("tbody tr")) == [
    "R-1 skirt Ana La Negra Cata Jarabe 3:00 0:00",
    "R-2 skirt Bea La Negra Dora Jarabe 3:00 0:00",
  ]
}

// Bea has outgrown the Rosa blouse and skirt by 1 cm each, and the Azul skirt is too large for her.
fn outgrown(
  blouse_allowance: Int = 4,
  is_azul_near: Bool = false,
  has_ana: Bool = false,
) -> Company {
  var company = blouse_and_skirt()
  blouse(edit company, "AB", 88, 96, "Azul")
  if is_azul_near {
    company.piece("AF", 74, 82, set: "Azul", allowance: 2)
  } else {
    company.piece("AF", 80, 88, set: "Azul")
  }

  blouse(edit company, "RB", 84, 92, "Rosa", allowance: blouse_allowance)
  company.piece("RF", 64, 72, set: "Rosa", allowance: 4)
  if has_ana {
    company.titled("La Negra", [company.dancer("Ana", 64, chest: 84)], pause: 600)
  }

  company.titled("Jarabe", [company.dancer("Bea", 73, chest: 93)])
  company
}

test "two alterations that only help together are one ticket, and one step to undo" {
  company = outgrown()
  tab = open_gaps(company)
  expect tab.texts(css(".gaps .headline")) == ["Bea has no skirt in Jarabe"]
  expect tab.count(css(".ticket")) == 1
  expect tab.texts(css(".ticket h3, .stitch, .fills li")) == [
    "RB White blouse",
    "Let the chest out by 1 cm, so that it fits 85–93 cm",
    "RF White skirt",
    "Let the waist out by 1 cm, so that it fits 65–73 cm",
    "Fills Bea's skirt in Jarabe",
  ]

  tab.click("Mark RB and RF as done")
  expect tab.is_visible("RB now fits chest 85–93. RF now fits waist 65–73.")
  expect tab.is_visible("Everyone has every piece that they need.")
  expect saved(tab).pieces.values().map(it => it.allowance) == [0, 0, 3, 3]
  tab.click("Rack lists")
  expect tab.has_text(css(".rack"), "RB") and tab.has_text(css(".rack"), "RF")

  tab.click("Undo")
  expect saved(tab).pieces.values() == company.register.pieces.values() and tab.is_disabled("Undo")
}

test "an outfit isn't offered if part of it can't be sewn, or someone would be left without" {
  tab = open_gaps(each(outgrown(blouse_allowance: 0), outgrown(has_ana: true)))
  expect tab.texts(css(".gaps .headline")) == ["Bea has no skirt in Jarabe"]
  expect tab.is_visible("No alteration was found that would fill a gap.")
}

test "one piece is offered where that's enough" {
  tab = open_gaps(outgrown(is_azul_near: true))
  expect tab.texts(css(".ticket h3, .stitch, .fills li")) == [
    "AF White skirt",
    "Take the waist in by 1 cm, so that it fits 73–81 cm",
    "Fills Bea's skirt in Jarabe",
  ]
}
