import test_tabs { css, open_tab }
import ./covering { choose_out }

with test_tabs

test "an unknown address leads back to the show" {
  tab = open_tab("/nowhere")
  tab.click("Back to the show")
  expect tab.is_visible("Gala at the Teatro Degollado")
}

test "every screen fits a phone" {
  tab = open_tab("/")
  tab.resize(360, 740)
  for address in [
    "/", "/?tab=handovers", "/?tab=gaps", "/?tab=racks", "/dancers", "/pieces", "/costumes",
  ] {
    tab.visit(address)
    expect not tab.overflows_horizontally(css("html"))
  }
}

test "the page survives whatever is clicked and typed" {
  set_time_limit(120s)
  tab = open_tab(each("/", "/?tab=handovers", "/?tab=gaps", "/costumes"))
  tab.run_random_steps(40)
}

test "Someone is out fits a phone, and survives whatever is clicked and typed" {
  set_time_limit(120s)
  tab = open_tab("/")
  tab.resize(360, 740)
  choose_out(tab, "Lupita Arámbula")
  expect not tab.overflows_horizontally(css("dialog"))
  expect tab.bounding_boxes(css(".stand-in strong")).all(name => name.height < 30.0)
  tab.run_random_steps(40)
}
