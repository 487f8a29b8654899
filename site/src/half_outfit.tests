// What the page says of a dancer who has half of an outfit, when another set is within reach.
import test_tabs { BrowserTab, css, open_tab, wait }
import ./rules/backup
import ./rules/company { Company }
import ./rules/wardrobe { Piece, PieceId }

with test_tabs

fn blouse_and_skirt() -> Company {
  Company(kinds: [:blouse, :skirt], matched: [:blouse, :skirt])
}

fn blouse(
  edit company: Company,
  tag: Str,
  low: Int,
  high: Int,
  set: Text,
  allowance: Int = 0,
) -> ignorable PieceId {
  company.piece(tag, low, high, kind: :blouse, set: set, allowance: allowance, measure: :chest)
}

// Opens the company's show, which ends with Jarabe and has La Negra before it.
fn open(take company: Company, address: Str) -> BrowserTab {
  edit dances = company.register.shows[company.show_id].dances
  last = dances.size - 1
  for position in 0..=last {
    dances[position].title = if position == last { "Jarabe" } else { "La Negra" }
    dances[position].length = 200
  }

  tab = open_tab(address)
  tab.store(:unsent, "wardrobe", backup.write(company.register))
  tab.reload()
  wait(1s)
  tab
}

// Ana dances in Rosa, and Bea follows her after 0:30.
fn ana_then_bea(chest: Int = 88, is_azul_pinned: Bool = false) -> Company {
  var company = blouse_and_skirt()
  blouse(edit company, "RB", 84, 92, "Rosa")
  company.piece("RF", 64, 72, set: "Rosa")
  azul = blouse(edit company, "AB", 88, 96, "Azul")
  company.piece("AF", 76, 84, set: "Azul")
  company.dance([company.dancer("Ana", 66, chest: 86)])
  bea = company.dancer("Bea", 68, chest: chest)
  jarabe = company.dance([bea])
  if is_azul_pinned { company.pin(jarabe, bea, azul) }
  company
}

test "each piece of an outfit that can't change hands in time is flagged" {
  tab = open(ana_then_bea(), "/?tab=gaps")
  expect tab.texts(css(".gaps .headline")) == ["Bea has no skirt in Jarabe"]

  tab.click("Handovers 2")
  expect tab.texts(css(".too-quick strong"))
    == ["RB can't get from Ana to Bea in time.", "RF can't get from Ana to Bea in time."]
  reason = "There's 0:30 between La Negra and Jarabe, and it takes 3:00."
  expect tab.texts(css(".too-quick p")) == [reason, reason]
  expect tab.texts(css(".missed")) == ["Bea", "Bea"]

  tab.click("Add 2:30 to the pause for {each("RB", "RF")}")
  expect tab.count(css(".too-quick")) == 0 and tab.is_visible("Gaps")
  expect tab.texts(css("tbody tr"))
    == ["RB blouse Ana La Negra Bea Jarabe 3:00 0:00", "RF skirt Ana La Negra Bea Jarabe 3:00 0:00"]
}

test "an outfit isn't flagged if it's against her pin, or doesn't fit her" {
  company = each(ana_then_bea(is_azul_pinned: true), ana_then_bea(chest: 94))
  tab = open(company, "/?tab=gaps")
  expect tab.texts(css(".gaps .headline")) == ["Bea has no skirt in Jarabe"]
  tab.click("Handovers")
  expect tab.is_visible("No piece has to change hands in this show.")
}

test "a skirt from another set than her pinned blouse is said not to match, and gets no ticket" {
  var company = blouse_and_skirt()
  ana = company.dancer("Ana", 66, chest: 86)
  company.pin(company.dance([ana]), ana, blouse(edit company, "RB", 84, 92, "Rosa"))
  company.piece("AF", 64, 72, set: "Azul", allowance: 4)
  tab = open(company, "/?tab=gaps")
  expect tab.texts(css(".gaps small")) == ["The closest is AF. It doesn't match RB."]
  expect tab.is_visible("No alteration was found that would fill a gap.")
}

test "a set that would dress the whole line is flagged" {
  var company = Company(matched: [:skirt], is_uniform: true)
  company.piece("R-1", 60, 66, set: "Rosa")
  company.piece("R-2", 70, 76, set: "Rosa")
  company.piece("A-1", 65, 68, set: "Azul")
  company.dance([company.dancer("Ana", 62), company.dancer("Bea", 72)])
  company.dance([company.dancer("Cata", 66), company.dancer("Dora", 74)])
  tab = open(company, "/?tab=gaps")
  expect tab.texts(css(".gaps .headline")) == ["Dora has no skirt in Jarabe"]

  tab.click("Handovers 2")
  expect tab.texts(css(".too-quick strong"))
    == ["R-1 can't get from Ana to Cata in time.", "R-2 can't get from Bea to Dora in time."]

  tab.click("Add 2:30 to the pause for R-1")
  expect tab.count(css(".too-quick")) == 0 and tab.is_visible("Gaps")
  expect tab.texts(css("tbody tr")) == [
    "R-1 skirt Ana La Negra Cata Jarabe 3:00 0:00",
    "R-2 skirt Bea La Negra Dora Jarabe 3:00 0:00",
  ]
}

// Bea has outgrown the Rosa blouse and skirt by 1 cm each, and the Azul skirt is too large for her.
fn outgrown(
  blouse_allowance: Int = 4,
  is_azul_near: Bool = false,
  has_ana: Bool = false,
) -> Company {
  var company = blouse_and_skirt()
  blouse(edit company, "AB", 88, 96, "Azul")
  if is_azul_near {
    company.piece("AF", 74, 82, set: "Azul", allowance: 2)
  } else {
    company.piece("AF", 80, 88, set: "Azul")
  }

  blouse(edit company, "RB", 84, 92, "Rosa", allowance: blouse_allowance)
  company.piece("RF", 64, 72, set: "Rosa", allowance: 4)
  if has_ana {
    company.dance([company.dancer("Ana", 64, chest: 84)], pause: 600)
  }

  company.dance([company.dancer("Bea", 73, chest: 93)])
  company
}

fn saved_pieces(tab: BrowserTab) -> List<Piece> {
  register = backup.read(tab.stored(:unsent, "wardrobe") else "") else panic("a register is saved")
  register.pieces.values()
}

test "two alterations that only help together are one ticket, and one step to undo" {
  company = outgrown()
  tab = open(company, "/?tab=gaps")
  expect tab.texts(css(".gaps .headline")) == ["Bea has no skirt in Jarabe"]
  expect tab.count(css(".ticket")) == 1
  expect tab.texts(css(".ticket h3, .stitch, .fills li")) == [
    "RB White blouse",
    "Let the chest out by 1 cm, so that it fits 85–93 cm",
    "RF White skirt",
    "Let the waist out by 1 cm, so that it fits 65–73 cm",
    "Fills Bea's skirt in Jarabe",
  ]

  tab.click("Mark RB and RF as done")
  expect tab.is_visible("RB now fits chest 85–93. RF now fits waist 65–73.")
  expect tab.is_visible("Everyone has every piece that they need.")
  expect saved_pieces(tab).map(it => it.allowance) == [0, 0, 3, 3]
  tab.click("Rack lists")
  expect tab.has_text(css(".rack"), "RB") and tab.has_text(css(".rack"), "RF")

  tab.click("Undo")
  expect saved_pieces(tab) == company.register.pieces.values() and tab.is_disabled("Undo")
}

test "an outfit isn't offered if part of it can't be sewn, or someone would be left without" {
  tab = open(each(outgrown(blouse_allowance: 0), outgrown(has_ana: true)), "/?tab=gaps")
  expect tab.texts(css(".gaps .headline")) == ["Bea has no skirt in Jarabe"]
  expect tab.is_visible("No alteration was found that would fill a gap.")
}

test "one piece is offered where that's enough" {
  tab = open(outgrown(is_azul_near: true), "/?tab=gaps")
  expect tab.texts(css(".ticket h3, .stitch, .fills li")) == [
    "AF White skirt",
    "Take the waist in by 1 cm, so that it fits 73–81 cm",
    "Fills Bea's skirt in Jarabe",
  ]
}
