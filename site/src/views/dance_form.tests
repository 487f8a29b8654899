import test_tabs { css, open_tab, role }

with test_tabs

test "a new dance is cast, timed and dressed" {
  tab = open_tab("/")
  tab.click("Add dance")
  tab.type("Title", "El Rascapetate")
  tab.type("Length", "2:10")
  tab.type("Add a costume", "Chiapaneca")
  tab.type("Dancers in Chiapaneca", "ximena")
  tab.click(role(:option, "Ximena Orozco"))
  tab.type("Add a costume", "Jalisco charro")
  tab.type("Dancers in Jalisco charro", "ximena")
  expect not tab.is_visible(role(:option, "Ximena Orozco"))
  tab.click("Remove Jalisco charro")
  tab.click("Save")

  expect tab.is_visible("9. El Rascapetate")
  expect tab.texts(css(".starts")).last() == "49:15"
  expect tab.texts(css(".cast .piece")).first() == "Dress CH-4"
}

test "a dance with no title or a bad time isn't saved, and Cancel leaves it alone" {
  tab = open_tab("/")
  tab.click("Edit dance")
  for (label, bad, good, message) in [
    ("Title", " ", "La Negra", "Give the dance a title."),
    ("Length", "4", "4:00", "The length wasn't understood. Write minutes and seconds, as in 3:30."),
    ("Length", "0:00", "4:00", "A dance can't last no time at all."),
    (
      "Pause after it",
      "",
      "0:10",
      "The pause wasn't understood. Write minutes and seconds, as in 3:30.",
    ),
  ] {
    tab.type(label, bad)
    tab.click("Save")
    expect tab.is_visible(message)
    tab.type(label, good)
  }

  tab.click("Cancel")
  expect tab.is_visible("1. El Son de la Negra") and tab.is_disabled("Undo")
}

test "a deleted dance comes back with its pin" {
  tab = open_tab("/")
  tab.click("Edit dance")
  tab.click("Delete")
  expect tab.is_visible("1. Danza de los Viejitos")
  tab.click("Undo")
  expect tab.texts(css(".pinned")) == ["Skirt JF-1"]
}

test "when a shorter pause sets two pins against each other, both are kept and one is flagged" {
  tab = open_tab("/")
  tab.click("La Bamba")
  tab.click("Lupita Arámbula's dress: VV-1")
  tab.click("Pin VV-1")
  tab.click("La Bruja")
  tab.click("Paloma Íñiguez's dress: VV-1")
  tab.click("Pin VV-1")

  tab.click("La Bamba")
  tab.click("Edit dance")
  tab.type("Pause after it", "2:00")
  tab.click("Save")
  tab.click("Gaps 4")
  expect tab.is_visible(
    "Your pin of VV-1 is kept, but it clashes with another pin. Lupita Arámbula has it in La Bamba, which leaves 2:00 for a handover that takes 3:00."
  )

  tab.click("Handovers 2")
  tab.click("Add 1:00 to the pause for VV-1")
  tab.click("Program")
  tab.click("La Bruja")
  expect tab.texts(css(".pinned")) == ["Dress VV-1"]
}
