import test_tabs { open_tab }

with test_tabs

test "an unknown address leads back to the show" {
  tab = open_tab("/nowhere")
  tab.click("Back to the show")
  expect tab.is_visible("Gala at the Teatro Degollado")
}
