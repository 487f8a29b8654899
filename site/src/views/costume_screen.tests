import test_tabs { BrowserTab, css, open_tab }

with test_tabs

fn tick(tab: BrowserTab, list: Str, kind: Str) { tab.click(css("#{list} [value={kind}]")) }

test "a costume's card counts its pieces, and says what has to match" {
  tab = open_tab("/")
  tab.click("Costumes")
  expect tab.texts(css(".costume:nth-child(4) li")) == ["Shirt 5", "Trousers 5", "Sash 3", "Hat 4"]
  expect tab.texts(css(".costume small"))[..3] == [
    "One set for each dancer's blouse and skirt.",
    "One set for the whole line's trousers, jacket and hat.",
    "Nothing has to match.",
  ]
}

test "a new costume needs a piece, and something for a matched piece to match" {
  tab = open_tab("/costumes")
  tab.click("Add costume")
  tab.type("Name", "Yucatán terno")
  tab.click("Save")
  expect tab.is_visible("Tick at least one piece.")

  for kind in ["dress", "rebozo"] {
    tick(tab, "kinds", kind)
    tick(tab, "matched", kind)
  }

  tick(tab, "kinds", "rebozo")
  tab.click("Save")
  expect tab.is_visible(
    "One piece has nothing to match. Tick another, or have the whole line match."
  )
  tab.click("The whole line wears the same set")
  tab.click("Save")
  expect tab.texts(css(".costume:last-child .about"))
    == ["Yucatán terno Dress 0 One set for the whole line's dress. Edit"]
}

test "a piece that's added to a costume is needed by everyone who wears it" {
  tab = open_tab("/costumes")
  tab.click("Edit Chiapaneca")
  tick(tab, "kinds", "rebozo")
  tab.click("Save")
  tab.visit("/?tab=gaps")
  expect tab.texts(css(".gaps small"))
      .count(it => it == "The wardrobe has no rebozo for this costume.")
    == 4
}

test "a deleted costume leaves its dances" {
  tab = open_tab("/costumes")
  tab.click("Edit Jalisco ranchera")
  tab.click("Delete")
  tab.click("Show")
  expect tab.texts(css("figcaption")) == ["Emiliano Ríos", "Chuy Barragán", "Tadeo Covarrubias"]
}
