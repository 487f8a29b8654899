import test_tabs { css, open_tab }

with test_tabs

test "the running order has each dance's start, and its gaps" {
  tab = open_tab("/")
  expect tab.texts(css(".starts"))
    == ["0:00", "4:00", "9:10", "13:00", "32:00", "36:10", "41:15", "44:55"]
  expect tab.texts(css(".dance .badge")) == ["1 gap", "2 gaps"]
  expect tab.texts(css("hgroup p"))
    == ["Mar 14, 2027 · 8 dances · runs 48:45 · 111 of 114 pieces assigned"]
}

test "the stage draws each dancer in her own pieces, and outlines what's missing" {
  tab = open_tab("/")
  expect tab.attribute(css(".stage figure:nth-child(1) [data-kind=skirt]"), "data-dye") == "pink"
  expect tab.attribute(css(".stage figure:nth-child(2) [data-kind=skirt]"), "data-dye") == "orange"
  expect tab.attribute(css(".stage figure:nth-child(4) .missing"), "data-kind") == "skirt"
  expect tab.count(css(".missing")) == 1

  tab.click("Danza de los Viejitos")
  expect tab.texts(css("figcaption")) == ["Mateo Zepeda", "Nacho Villaseñor"]
  expect tab.count(css(".missing")) == 0
}

// With El Gavilancillo between them, the rebozos have time to go from La Bruja to Michoacán.
test "moving a dance plans the show again" {
  tab = open_tab("/")
  tab.press_in(css(".order li:nth-child(6) button:not(.dance)"), "space")
  tab.press("down")
  tab.press("space")
  expect tab.texts(css(".dance strong"))[4..7]
    == ["La Bruja", "El Gavilancillo", "Jarabe Michoacano"]
  expect tab.is_visible("7. Jarabe Michoacano") and tab.is_visible("Gaps 2")
}

test "a dance can be dragged by its row" {
  tab = open_tab("/")
  tab.drag("Las Chiapanecas", "El Son de la Negra")
  expect tab.texts(css(".dance strong"))[..3].has("Las Chiapanecas")
  expect tab.texts(css(".dance strong"))[2] == "Danza de los Viejitos"
}
