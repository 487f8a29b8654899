// What's open in a show must leave the other shows alone, if that one goes.
import test_tabs { BrowserTab, css, open_tab, wait }
import ./rules/company { Company }
import ./visit { choose, copy_show, pins, put_saved, saved }

with test_tabs

// Ana is pinned to F-1.
fn gala() -> Company {
  var company = Company()
  skirts = ["F-1", "F-2", "F-3"].map(tag => company.piece(tag, 64, 72))
  cast = ["Ana", "Bea", "Cata"].map(name => company.dancer(name, 66))
  company.pin(company.titled("La Negra", cast), cast[0], skirts[0])
  company
}

fn open_copy(company: Company) -> BrowserTab {
  tab = visit.open(company, "/")
  copy_show(tab)
  tab
}

test "the picker closes when another tab deletes its show, and doesn't come back with it" {
  tab = open_copy(gala())
  tab.click("Ana's skirt: F-1")
  expect tab.is_visible("Pin F-2")

  other = open_tab("/")
  choose(other, "This show", "Rename or delete")
  other.click("Delete")
  expect tab.count(css("dialog")) == 0 and tab.texts(css("h1")) == ["Gala"]
  expect pins(tab) == ["Ana F-1"]

  other.click("Undo")
  expect tab.count(css("dialog")) == 0 and tab.texts(css("h1")) == ["Gala, again"]
}

test "the picker stays closed once the keeper has gone Back from it" {
  tab = visit.open(gala(), "/dancers")
  tab.click("Show")
  tab.click("Ana's skirt: F-1")
  expect tab.is_visible("Pin F-2")
  tab.back()
  tab.click("Show")
  expect tab.count(css("dialog")) == 0
}

// Each thing that can be left open in a show, with the presses that open it and the one that saves.
table Opened | clicks: List<Text>                            | last: Str {
  pin        | ["Ana's skirt: F-1"]                          | "Pin F-2"
  unpin      | ["Ana's skirt: F-1"]                          | "Unpin F-1"
  gap        | ["Gaps 1", "Choose Dora's skirt in La Negra"] | "Pin F-2"
  pin_all    | ["This show"]                                 | "Pin every piece"
  unpin_all  | ["This show"]                                 | "Take out every pin"
  record     | ["This show"]                                 | "Record as worn"
  swap       | ["Ana: Swap with…", css("[role=menuitem]", text: "Bea")] | "Confirm"
  cover      | ["This show", "Someone is out"]               | "Confirm"
  dance      | ["Edit dance"]                                | "Save"
  question   | ["Edit dance"]                                | "Save mine"
}

test "nothing that was opened in one show is saved in another" {
  set_time_limit(120s)
  var company = gala()
  dora = company.dancer("Dora", 90)
  company.register.shows[company.show_id].dances[0].cast[dora] = company.costume
  (tab, opened) = (open_copy(company), each(Opened.all))
  for target in opened.clicks { tab.click(target) }

  var theirs = saved(tab)
  if opened is :dance | :question { tab.type("Title", "Typed here") }
  if opened == :question {
    theirs.shows.value_at(1).dances[0].pause = 600
    put_saved(tab, theirs)
    tab.click("Save")
  } else if opened == :cover {
    tab.type("Who is out?", "Ana")
    tab.click("Preview")
  }

  wait(1s)
  expect tab.is_visible(opened.last)
  theirs.shows.retain((id, _) => id == company.show_id)
  put_saved(tab, theirs, is_heard: each(true, false))
  if tab.is_visible(opened.last) { tab.click(opened.last) }
  expect saved(tab).is_same_as(theirs)
}
