import test_tabs { BrowserTab, css, open_tab, wait }

with test_tabs

fn find(tab: BrowserTab, tag: Str) {
  tab.type(css("input[type=search]"), tag)
  wait(1s)
}

test "a piece's row has its set, its ranges and who wears it" {
  tab = open_tab("/pieces")
  find(tab, "JF-4")
  expect tab.texts(css("tbody tr")) == [
    "JF-4 Skirt Jalisco ranchera Jacaranda height 160–174, waist 72–80, hips 98–108 Citlali Ruiz",
  ]
}

test "a larger copy of a skirt joins its set however that's typed, and fills a gap" {
  tab = open_tab("/pieces")
  find(tab, "JF-6")
  tab.click("Copy JF-6")
  expect tab.value("Tag") == "JF-7"
  tab.type("Matching set", " agave")
  tab.type("Waist to", "86")
  tab.click("Save")

  tab.click("Show")
  expect tab.is_visible("Renata Plascencia's skirt: JF-7")
}

test "a piece needs a tag of its own, and whole ranges" {
  tab = open_tab("/pieces")
  tab.click("Add piece")
  tab.type("Tag", "jf-1")
  tab.click("Save")
  expect tab.is_visible("Another piece is already tagged jf-1.")

  tab.type("Tag", "AA-1")
  tab.type("Waist from", "70")
  for high in ["", "69"] {
    tab.type("Waist to", high)
    tab.click("Save")
    expect tab.is_visible("Give both ends of the waist range with the smaller first, or neither.")
  }

  // A rebozo has no waist, so the half-typed range is left behind.
  tab.type("Kind", "Rebozo")
  tab.click("Save")
  expect tab.texts(css("tbody tr")).first() == "AA-1 Rebozo one size"
}

test "a piece in repair is replaced, unless it's pinned, and deleting it takes its pin" {
  tab = open_tab("/pieces")
  for tag in ["JF-1", "TR-1"] {
    find(tab, tag)
    tab.click(tag)
    tab.click("In repair")
    tab.click("Save")
  }

  tab.visit("/?tab=gaps")
  expect tab.texts(css(".doubts li"))
    == ["Lupita Arámbula wears JF-1 in El Son de la Negra It's in repair. Choose"]
  tab.click("Program")
  expect not tab.texts(css(".cast .piece")).has("Headpiece TR-1")

  tab.visit("/pieces")
  find(tab, "JF-1")
  tab.click("JF-1")
  tab.click("Delete")
  tab.click("Show")
  expect tab.is_visible("Lupita Arámbula's skirt: JF-3") and tab.count(css(".pinned")) == 0
}
