import test_tabs { BrowserTab, css, open_tab }
import ../rules/company { Company }
import ../visit { put_saved }

with test_tabs

fn outfit(tab: BrowserTab, row: Int) -> Text {
  tab.texts(css(".cast li:nth-child({row}) .piece")).join(", ")
}

test "each dancer's pieces are listed, with what she wore before" {
  tab = open_tab("/")
  expect outfit(tab, 2) == "Blouse JB-5, Skirt JF-5, Headpiece TR-5"
  expect tab.count(css(".cast li:nth-child(2) .familiar")) == 3
  expect outfit(tab, 4) == "Blouse JB-6, No skirt, Headpiece TR-6"
}

test "a shared piece is marked for the dancer who receives it" {
  tab = open_tab("/")
  tab.click("La Bruja")
  expect tab.texts(css(".piece:has(.handed)")) == ["Dress VV-1", "Apron VD-1"]

  tab.click("Paloma Íñiguez's dress: VV-1")
  expect tab.texts(css(".choice .name")) == ["VV-1 Wearing now", "VV-2", "VV-3"]
}

test "a pin brings its set, moves whoever had it, and lasts until it's taken out" {
  tab = open_tab("/")
  tab.click("Citlali Ruiz's skirt: JF-4")
  tab.click("Pin JF-6")
  tab.reload()
  expect outfit(tab, 3) == "Blouse JB-6, Skirt JF-6, Headpiece TR-4"
  expect outfit(tab, 4) == "Blouse JB-4, No skirt, Headpiece TR-6"

  tab.click("Citlali Ruiz's skirt: JF-6")
  tab.click("Unpin JF-6")
  expect outfit(tab, 3) == "Blouse JB-4, Skirt JF-4, Headpiece TR-4"
}

test "the picker says what's wrong with a piece, and won't push out another pin" {
  tab = open_tab("/")
  tab.click("Renata Plascencia's skirt: none")
  expect tab.texts(css(".verdict"))[0] == "It's 3 cm too tight at the waist."
  expect tab.is_disabled("Pin JF-1")

  tab.click("Pin JF-6")
  expect outfit(tab, 4) == "Blouse JB-6, Skirt JF-6, Headpiece TR-6"
}

test "a pin can be undone and redone, but not after another tab's change" {
  tab = open_tab("/")
  expect tab.is_disabled("Undo")
  tab.click("Renata Plascencia's skirt: none")
  tab.click("Pin JF-6")
  tab.press("ctrl+z")
  expect tab.is_visible("No skirt")
  tab.click("Redo")
  expect not tab.is_visible("No skirt")

  other = open_tab("/")
  other.click("Lupita Arámbula's skirt: JF-1")
  other.click("Unpin JF-1")
  expect tab.count(css(".pinned")) == 1 and tab.is_disabled("Undo")
}

// Once there's time for Bea to take the skirt from Ana, there's none for Cata to take it from Bea.
test "the picker won't make a pin that clashes with one that's held back" {
  var company = Company()
  skirt = company.piece("S-1", 60, 70)
  for name in ["Ana", "Bea"] {
    dancer = company.dancer(name, 66)
    company.pin(company.dance([dancer], pause: 60), dancer, skirt)
  }

  company.dance([company.dancer("Cata", 66)])
  tab = open_tab("/")
  put_saved(tab, company.register)
  tab.click("Dance 3")
  tab.click("Cata's skirt: S-1")
  expect tab.is_disabled("Pin S-1")
  expect tab.texts(css(".verdict")) == ["The pin for Bea's skirt in Dance 2 is in the way."]
}
