import test_tabs { css, open_tab }

with test_tabs

test "a new measurement changes the plan" {
  tab = open_tab("/")
  tab.click("Dancers")
  expect tab.texts(css("tbody tr")).has("Renata Plascencia 170 98 83 106 57 2 3")

  tab.click("Renata Plascencia")
  tab.type("Waist", "80")
  tab.click("Save")
  expect tab.texts(css("tbody tr")).has("Renata Plascencia 170 98 80 106 57 2 1")
}

test "a dancer who hasn't been measured is listed openly, and isn't guessed at" {
  tab = open_tab("/dancers")
  tab.click("Mateo Zepeda")
  tab.type("Head", "")
  tab.click("Save")
  tab.visit("/?tab=gaps")
  expect tab.is_visible("The closest is SP-1. Mateo Zepeda has no head measurement.")
}

test "a new dancer needs a name of their own, and sizes that make sense" {
  tab = open_tab("/dancers")
  tab.click("Add dancer")
  tab.click("Save")
  expect tab.is_visible("Give the dancer a name.")
  tab.type("Name", " mateo zepeda ")
  tab.click("Save")
  expect tab.is_visible("There's already a dancer called mateo zepeda.")

  tab.type("Name", "Abril Luna")
  tab.type("Height", "1.62")
  tab.click("Save")
  expect tab.is_visible("New dancer")
  tab.type("Height", "162")
  tab.double_click("Save")
  expect tab.texts(css("tbody tr")).count(row => row.starts_with("Abril Luna 162")) == 1
}

test "a deleted dancer leaves the show" {
  tab = open_tab("/dancers")
  tab.click("Renata Plascencia")
  tab.click("Delete")
  tab.visit("/?tab=gaps")
  expect tab.is_visible("Everyone has every piece that they need.")
}
