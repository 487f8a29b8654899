// What every form does to keep the keeper's work.
import test_tabs { BrowserTab, css, open_tab, wait }

with test_tabs

const question = "Save over the other change?"

test "a piece's form doesn't take back an alteration that's marked as done while it's open" {
  set_time_limit(120s)
  tab = open_tab("/pieces")
  tab.type(css("input[type=search]"), "JF-6")
  wait(1s)
  tab.click("JF-6")
  other = open_tab("/?tab=gaps")
  wait(1s)
  other.click("Mark JF-6 as done")

  tab.type("Color", "Red")
  tab.click("Save")
  expect other.is_visible("Gaps 2") and tab.is_visible(question)
}
