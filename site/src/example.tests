// Follows the example in README.md, step by step.
import test_tabs { css, open_tab, wait }
import ./visit { choose }

with test_tabs

test "the sample gala goes from a flagged handover to its rack lists" {
  set_time_limit(120s)
  tab = open_tab("/")
  expect tab.has_text(css("hgroup p"), "111 of 114 pieces assigned")

  tab.click("Handovers 1")
  expect tab.texts(css(".too-quick :is(strong, p, button)")) == [
    "RB-2 can't get from Citlali Ruiz to Renata Plascencia in time.",
    "There's 0:30 between La Bruja and Jarabe Michoacano, and it takes 0:45.",
    "Add 0:15 to the pause",
  ]

  tab.click(css(".too-quick button"))
  tab.click("Gaps 2")
  for tag in ["JF-6", "MF-3"] {
    wait(1s)
    expect tab.texts(css(".gaps small"))[0]
      == "The closest is {tag}. It's 3 cm too tight at the waist."
    expect tab.texts(css(".stitch"))[0] == "Let the waist out by 3 cm, so that it fits 75–83 cm"
    tab.click("Mark {tag} as done")
  }

  expect tab.is_visible("Everyone has every piece that they need.")
  choose(tab, "This show", "Pin every piece")
  tab.click("Rack lists")
  card = ".rack[aria-label='Renata Plascencia']"
  expect tab.texts(css("{card} .rail li")) == ["JB-6", "JF-6", "TR-6", "MB-3", "MF-3"]
  expect tab.texts(css("{card} .items li")).last() == "RB-2 Blue rebozo Get it from Citlali Ruiz"
  expect tab.is_visible("Print")

  choose(tab, "This show", "Record as worn")
  expect tab.has_text(css(".toast"), "Next time, each dancer gets these pieces first.")
}
