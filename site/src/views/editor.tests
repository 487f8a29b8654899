// What every form does to keep the keeper's work.
import test_tabs { BrowserTab, css, open_tab, wait }
import ../rules/register { Register }
import ../rules/wardrobe { PieceId }
import ../sample
import ../visit { put_saved, saved, saved_text }

with test_tabs

const question = "Save over the other change?"

// Every form, with the way to a record of its kind in the sample company.
table Form | address: Str | clicks: List<Text>                | field: Str {
  dancer   | "/dancers"   | ["Lupita Arámbula"]               | "Name"
  costume  | "/costumes"  | ["Edit Jalisco ranchera"]         | "Name"
  piece    | "/pieces"    | ["CH-1"]                          | "Tag"
  dance    | "/"          | ["Edit dance"]                    | "Title"
  show     | "/"          | ["This show", "Rename or delete"] | "Name"
}

fn piece_id() -> PieceId {
  sample.company().pieces.filter((_, it) => it.tag == "CH-1").key_at(0)
}

fn fill_in(form: Form) -> BrowserTab {
  tab = open_tab(form.address)
  for target in form.clicks { tab.click(target) }
  tab.type(form.field, "Typed here")
  tab
}

// Changes something that the form has a field for, and that `fill_in` leaves alone.
fn change_record(edit register: Register, form: Form) {
  match form {
    :dancer => register.dancers.value_at(0).wore.clear()
    :costume => register.costumes.value_at(0).is_uniform = true
    :piece => register.pieces[piece_id()].is_in_repair = true
    :dance => register.shows.value_at(0).dances[0].pause = 600
    :show => register.shows.value_at(0).date = none
  }
}

test "a piece's form doesn't take back an alteration that's marked as done while it's open" {
  set_time_limit(120s)
  tab = open_tab("/pieces")
  tab.type(css("input[type=search]"), "JF-6")
  wait(1s)
  tab.click("JF-6")
  other = open_tab("/?tab=gaps")
  wait(1s)
  other.click("Mark JF-6 as done")

  tab.type("Color", "Red")
  tab.click("Save")
  expect other.is_visible("Gaps 2") and tab.is_visible(question)
}

test "no form saves over another tab's change to its record, until the keeper says so" {
  set_time_limit(120s)
  form = each(Form.all)
  tab = fill_in(form)
  var theirs = sample.company()
  change_record(edit theirs, form)

  // A tab that's been asleep may not have heard of the change.
  put_saved(tab, theirs, is_heard: each(true, false))

  tab.click("Save")
  expect saved(tab) == theirs
  tab.click("Go back")
  expect saved(tab) == theirs and tab.value(form.field) == "Typed here"

  tab.click("Save")
  tab.click("Save mine")
  expect saved_text(tab).contains("Typed here") and not tab.is_visible("Save")
}

test "a form keeps another tab's changes to other records, and doesn't ask about them" {
  set_time_limit(120s)
  form = each(Form.all)
  tab = fill_in(form)
  var theirs = sample.company()
  for other in Form.all {
    if other != form { change_record(edit theirs, other) }
  }

  put_saved(tab, theirs)
  tab.click("Save")
  match form {
    :dancer => theirs.dancers.value_at(0).name = "Typed here"
    :costume => theirs.costumes.value_at(0).name = "Typed here"
    :piece => theirs.pieces[piece_id()].tag = "Typed here"
    :dance => theirs.shows.value_at(0).dances[0].title = "Typed here"
    :show => theirs.shows.value_at(0).name = "Typed here"
  }

  expect saved(tab) == theirs
}

test "Back doesn't throw away a half-entered dancer without asking" {
  tab = open_tab("/")
  tab.click("Dancers")
  tab.click("Add dancer")
  tab.type("Name", "Abril Luna")
  tab.back()
  expect tab.address() == "/dancers" and tab.value("Name") == "Abril Luna"
}

test "the page asks before it's left with any form open, and not once that's closed" {
  set_time_limit(120s)
  form = each(Form.all)
  tab = fill_in(form)
  tab.reload()
  expect tab.browser_messages() == ["Leave site?"]

  for button in ["Cancel", "Save"] {
    for target in form.clicks { tab.click(target) }
    tab.click(button)
    tab.reload()
  }

  expect tab.browser_messages() == ["Leave site?"]
}

test "Escape closes any form, and saves nothing" {
  set_time_limit(120s)
  tab = fill_in(each(Form.all))
  tab.press("escape")
  expect tab.count(css("dialog")) == 0 and tab.is_disabled("Undo")
}

test "a piece's kind can't be changed" { expect fill_in(:piece).is_disabled("Kind") }
