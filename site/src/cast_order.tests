// A new order for a cast can change who wears what, so it counts as a change like any other.
import test_tabs { BrowserTab, open_tab, role, wait }
import ./covering { previewing }
import ./rules/company { Company }
import ./visit { ask_to_swap, part, put_saved, saved, worn }

with test_tabs

const stale = "The register has changed since this preview, so it can't be confirmed."

// Nobody has worn anything, so the skirts go down the line. Eva is in no dance.
fn la_negra() -> Company {
  var company = Company()
  for tag in ["F-1", "F-2", "F-3"] { company.piece(tag, 64, 72) }
  company.titled("La Negra", ["Ana", "Bea", "Cata"].map(name => company.dancer(name, 66)))
  _ = company.dancer("Eva", 66)
  company
}

fn put_last(tab: BrowserTab, name: Str) {
  tab.click("Edit dance")
  tab.click("Remove: {name}")
  tab.type("Dancers in Jalisco", name)
  tab.click(role(:option, name))
  tab.click("Save")
}

fn saved_cast(tab: BrowserTab) -> List<Text> {
  register = saved(tab)
  register.shows.value_at(0).dances[0].cast.map((id, _) => register.dancers[id].name)
}

fn catas_waist(tab: BrowserTab) -> Int { saved(tab).dancers.value_at(2).body[:waist] }

test "putting Ana last is a step of its own for Undo" {
  tab = visit.open(la_negra(), "/dancers")
  tab.click("Cata")
  tab.type("Waist", "70")
  tab.click("Save")
  tab.click("Show")
  put_last(tab, "Ana")
  expect worn(tab) == ["Bea", "F-1", "Cata", "F-2", "Ana", "F-3"]

  tab.click("Undo")
  expect worn(tab) == ["Ana", "F-1", "Bea", "F-2", "Cata", "F-3"] and catas_waist(tab) == 70
  tab.click("Undo")
  expect catas_waist(tab) == 66
}

test "it can be undone and redone when it's the first change after a reload" {
  tab = visit.open(la_negra(), "/")
  put_last(tab, "Ana")
  expect tab.is_enabled("Undo")
  tab.click("Undo")
  expect worn(tab) == ["Ana", "F-1", "Bea", "F-2", "Cata", "F-3"]
  tab.click("Redo")
  expect worn(tab) == ["Bea", "F-1", "Cata", "F-2", "Ana", "F-3"]
}

test "a swap waits for a new preview after another tab puts Ana last" {
  tab = visit.open(la_negra(), "/")
  ask_to_swap(tab, "Ana", "Bea")
  put_last(open_tab("/"), "Ana")
  expect tab.is_visible(stale) and not tab.is_visible("Confirm")

  tab.click("Preview again")
  wait(1s)
  expect part(tab, "Dances") == ["La Negra: Ana would have skirt F-1. Bea would have skirt F-3."]
  tab.click("Confirm")
  tab.click("Program")
  expect worn(tab) == ["Bea", "F-3", "Cata", "F-2", "Ana", "F-1"]
}

test "a cover waits for a new preview after another tab puts Bea last" {
  tab = previewing(la_negra(), "Ana", substitute: "Eva")
  put_last(open_tab("/"), "Bea")
  expect tab.is_visible(stale) and not tab.is_visible("Confirm")

  tab.click("Preview again")
  wait(1s)
  tab.click("Confirm")
  tab.click("Program")
  expect worn(tab) == ["Eva", "F-1", "Cata", "F-2", "Bea", "F-3"]
}

test "an open Edit dance asks before it saves over another tab's order" {
  tab = visit.open(la_negra(), "/")
  tab.click("Edit dance")
  put_last(open_tab("/"), "Ana")
  tab.click("Save")
  expect tab.is_visible("Save over the other change?") and saved_cast(tab) == ["Bea", "Cata", "Ana"]

  tab.click("Save mine")
  expect saved_cast(tab) == ["Ana", "Bea", "Cata"]
}

test "neither Undo nor Redo erases a change that this tab hasn't heard of yet" {
  tab = visit.open(la_negra(), "/")
  put_last(tab, "Ana")
  button = each("Undo", "Redo")
  if button == "Redo" { tab.click("Undo") }

  var theirs = saved(tab)
  theirs.dancers.value_at(2).body[:waist] = 70
  put_saved(tab, theirs, is_heard: false)
  tab.click(button)
  expect saved(tab).is_same_as(theirs) and tab.is_disabled(button)
}
