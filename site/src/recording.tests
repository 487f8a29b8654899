// The owner's cases for Record as worn.
import test_tabs { BrowserTab, css }
import ./covering { saved }
import ./rules/company { Company }
import ./visit { choose }

with test_tabs

// Ana has worn nothing, Bea F-1 and F-2, and Cata F-1.
fn three_dances() -> Company {
  var company = Company()
  (first, second) = (company.piece("F-1", 64, 72), company.piece("F-2", 64, 72))
  company.piece("F-3", 64, 72)
  ana = company.dancer("Ana", 66)
  (bea, cata) =
    (company.dancer("Bea", 66, wore: [first, second]), company.dancer("Cata", 66, wore: [first]))
  company.titled("La Bamba", [ana], pause: 600)
  company.titled("La Negra", [bea, cata])
  company.titled("Jarabe", [cata])
  company
}

fn on_cards(tab: BrowserTab) -> List<Text> { tab.texts(css(".rack h2, .items b")) }

fn histories(tab: BrowserTab) -> List<Text> {
  register = saved(tab)
  register.dancers.map((_, it) => it.wore.map(id => register.pieces[id].tag).join(" "))
}

fn record(tab: BrowserTab) { choose(tab, "This show", "Record as worn") }

test "recording changes nobody's piece, nor does recording again or a reload" {
  tab = visit.open(three_dances(), "/?tab=racks")
  cards = on_cards(tab)
  expect cards == ["Ana", "F-3", "Bea", "F-2", "Cata", "F-1", "F-1"]
  for _ in 0..2 {
    record(tab)
    expect on_cards(tab) == cards
  }

  tab.reload()
  expect on_cards(tab) == cards and histories(tab) == ["F-3", "F-1 F-2", "F-1"]
}
