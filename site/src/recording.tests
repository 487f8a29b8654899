// The owner's cases for Record as worn.
import test_tabs { BrowserTab, css }
import ./covering { pins, saved }
import ./rules/backup
import ./rules/company { Company }
import ./visit { choose }

with test_tabs

// Ana has worn nothing, Bea F-1 and F-2, and Cata F-1.
fn three_dances() -> Company {
  var company = Company()
  (first, second) = (company.piece("F-1", 64, 72), company.piece("F-2", 64, 72))
  company.piece("F-3", 64, 72)
  ana = company.dancer("Ana", 66)
  (bea, cata) =
    (company.dancer("Bea", 66, wore: [first, second]), company.dancer("Cata", 66, wore: [first]))
  company.titled("La Bamba", [ana], pause: 600)
  company.titled("La Negra", [bea, cata])
  company.titled("Jarabe", [cata])
  company
}

fn on_cards(tab: BrowserTab) -> List<Text> { tab.texts(css(".rack h2, .items b")) }

fn histories(tab: BrowserTab) -> List<Text> {
  register = saved(tab)
  register.dancers.map((_, it) => it.wore.map(id => register.pieces[id].tag).join(" "))
}

fn record(tab: BrowserTab) { choose(tab, "This show", "Record as worn") }

test "recording changes nobody's piece, nor does recording again or a reload" {
  tab = visit.open(three_dances(), "/?tab=racks")
  cards = on_cards(tab)
  expect cards == ["Ana", "F-3", "Bea", "F-2", "Cata", "F-1", "F-1"]
  for _ in 0..2 {
    record(tab)
    expect on_cards(tab) == cards
  }

  tab.reload()
  expect on_cards(tab) == cards and histories(tab) == ["F-3", "F-1 F-2", "F-1"]
}

test "the page says that recording pins every piece, and one Undo takes it all back" {
  tab = visit.open(three_dances(), "/")
  record(tab)
  expect tab.has_text(css(".toast"), "Recorded, and every piece is pinned.")
  expect pins(tab) == ["Ana F-3", "Bea F-2", "Cata F-1", "Cata F-1"]

  record(tab)
  tab.click("Undo")
  expect saved(tab) == three_dances().register and tab.is_disabled("Undo")
}

test "nothing is recorded over another tab's change that isn't on screen yet" {
  var company = three_dances()
  tab = visit.open(company, "/")
  (ana, first) = (company.register.dancers.keys()[0], company.register.pieces.keys()[0])
  company.pin(company.show().dances[0].id, ana, first)
  tab.store(:unsent, "wardrobe", backup.write(company.register), is_heard: false)
  record(tab)
  expect saved(tab) == company.register
  expect tab.has_text(css(".toast"), "The register has changed, so that wasn't recorded.")
}
