// A keeper starts from nothing, and gets as far as a rack list.
import test_tabs { BrowserTab, css, open_tab, role, wait }
import ./app

with test_tabs

fn pick(tab: BrowserTab, field: Str, option: Str) {
  tab.type(field, option)
  tab.click(role(:option, option))
}

fn add_skirt(tab: BrowserTab, tag: Str) {
  tab.click("Add piece")
  for (field, text) in [
    ("Tag", tag),
    ("Color", "Green"),
    ("Waist from", "70"),
    ("Waist to", "76"),
    ("Height from", "150"),
    ("Height to", "160"),
    ("Seam allowance", "5"),
  ] {
    tab.type(field, text)
  }

  pick(tab, "Worn with", "Sinaloa")
  tab.click("Save")
}

fn add_dancer(tab: BrowserTab, name: Str, waist: Str, height: Str, wore: Str? = none) {
  tab.click("Add dancer")
  for (field, text) in [("Name", name), ("Waist", waist), ("Height", height)] {
    tab.type(field, text)
  }

  if wore is some(piece) { pick(tab, "Has worn before", piece) }
  tab.click("Save")
}

test "a company is entered by hand, and its first show is dressed" {
  set_time_limit(120s)
  tab = open_tab("/")
  tab.click("Start my own")

  tab.click("Costumes")
  tab.click("Add costume")
  tab.type("Name", "Sinaloa")
  tab.click("Skirt")
  tab.click("Save")

  tab.click("Pieces")
  for tag in ["S-1", "S-2"] { add_skirt(tab, tag) }
  tab.click("Dancers")
  add_dancer(tab, "Ana", "72", "155", wore: "S-2 skirt")
  add_dancer(tab, "Bea", "68", "164")

  tab.click("Show")
  tab.click("New show")
  tab.type("Name", "Carnaval")
  tab.type("Date", "2027-02-09")
  tab.click("Save")
  tab.click("Add dance")
  tab.type("Title", "El Sinaloense")
  tab.type("Add a costume", "Sinaloa")
  for name in ["Ana", "Bea"] { pick(tab, "Dancers in Sinaloa", name) }
  tab.click("Save")
  expect tab.texts(css("hgroup p"))
    == ["Feb 9, 2027 · 1 dance · runs 3:00 · 1 of 2 pieces assigned"]

  tab.click("Gaps 1")
  wait(1s)
  expect tab.texts(css(".gaps small"))
    == ["The closest is S-1. It's 4 cm too short and 2 cm too loose at the waist."]
  expect tab.texts(css(".stitch")) == [
    "Let the hem down by 4 cm, so that it fits 154–164 cm",
    "Take the waist in by 2 cm, so that it fits 68–74 cm",
  ]

  tab.click("Mark S-1 as done")
  tab.reload()
  tab.click("Rack lists")
  expect tab.texts(css(".items li")) == ["S-2 Green skirt", "S-1 Green skirt"]
}
