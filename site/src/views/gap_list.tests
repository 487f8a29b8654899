import test_tabs { css, open_tab, wait }

with test_tabs

// Lupita's RB-1 is the one rebozo that's free after La Bruja, and Itzel is listed before Renata.
test "each gap is listed with its reason" {
  tab = open_tab("/")
  tab.click("Gaps 3")
  expect tab.texts(css(".gaps .headline")) == [
    "Renata Plascencia has no skirt in El Son de la Negra",
    "Renata Plascencia has no skirt in Jarabe Michoacano",
    "Renata Plascencia has no rebozo in Jarabe Michoacano",
  ]
  expect tab.texts(css(".gaps small")) == [
    "The closest is JF-6. It's 3 cm too tight at the waist.",
    "The closest is MF-3. It's 3 cm too tight at the waist.",
    "The closest is RB-2. Citlali Ruiz has it in La Bruja, which leaves 0:30 for a handover that takes 0:45.",
  ]
}

test "an alteration that's marked as done fills the gap that it named" {
  tab = open_tab("/?tab=gaps")
  wait(1s)
  expect tab.texts(css(".stitch"))[0] == "Let the waist out by 3 cm, so that it fits 75–83 cm"
  expect tab.texts(css(".fills li")) == [
    "Fills Renata Plascencia's skirt in El Son de la Negra",
    "Fills Renata Plascencia's skirt in Jarabe Michoacano",
  ]

  for tag in ["JF-6", "MF-3"] {
    tab.click("Mark {tag} as done")
    wait(1s)
  }

  expect tab.texts(css(".gaps .headline"))
    == ["Renata Plascencia has no rebozo in Jarabe Michoacano"]
  expect tab.is_visible("No alteration was found that would fill a gap.")
}

test "the gaps show at once, and a ticket never does beside a plan that it wasn't found for" {
  tab = open_tab("/")
  tab.click("Gaps 3")
  expect tab.count(css(".gaps li")) == 3 and tab.is_visible("Looking for alterations…")
  wait(1s)
  expect tab.count(css(".ticket")) == 2

  tab.click("Choose Renata Plascencia's skirt in Jarabe Michoacano")
  tab.click("Pin MF-1")
  expect tab.count(css(".ticket")) == 0 and tab.is_visible("Looking for alterations…")
  wait(1s)
  expect tab.texts(css(".ticket h3")) == ["JF-6 Green skirt"]
}

test "a double click doesn't also mark the ticket that slides up under it" {
  tab = open_tab("/?tab=gaps")
  wait(1s)
  tab.double_click("Mark JF-6 as done")
  wait(1s)
  expect tab.is_visible("Mark MF-3 as done")
}

test "a pin that doesn't fit is honored, and is listed to be checked" {
  tab = open_tab("/?tab=gaps")
  tab.click("Choose Renata Plascencia's skirt in Jarabe Michoacano")
  tab.click("Pin MF-1")
  expect tab.count(css(".gaps li")) == 2
  expect tab.texts(css(".doubts .headline"))
    == ["Renata Plascencia wears MF-1 in Jarabe Michoacano"]
  expect tab.texts(css(".doubts small"))
    == ["It's 15 cm too tight at the waist, 11 cm too tight at the hips and 6 cm too short."]
}
