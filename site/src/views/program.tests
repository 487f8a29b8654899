import test_tabs { css, open_tab }

with test_tabs

test "the running order has each dance's start, and its gaps" {
  tab = open_tab("/")
  expect tab.texts(css(".starts"))
    == ["0:00", "4:00", "9:10", "13:00", "32:00", "36:10", "41:15", "44:55"]
  expect tab.texts(css(".dance .badge")) == ["1 gap", "2 gaps"]
  expect tab.texts(css("hgroup p"))
    == ["Mar 14, 2027 · 8 dances · runs 48:45 · 111 of 114 pieces assigned"]
}

test "the stage draws each dancer in her own pieces, and outlines what's missing" {
  tab = open_tab("/")
  expect tab.attribute(css(".stage figure:nth-child(1) [data-kind=skirt]"), "data-dye") == "pink"
  expect tab.attribute(css(".stage figure:nth-child(2) [data-kind=skirt]"), "data-dye") == "orange"
  expect tab.attribute(css(".stage figure:nth-child(4) .missing"), "data-kind") == "skirt"
  expect tab.count(css(".missing")) == 1

  tab.click("Danza de los Viejitos")
  expect tab.texts(css("figcaption")) == ["Mateo Zepeda", "Nacho Villaseñor"]
  expect tab.count(css(".missing")) == 0
}
