import test_tabs { css, open_tab, role, wait }
import ../rules/company { Company }
import ../visit { choose, put_saved, put_saved_text, worn }

with test_tabs

test "a backup holds the whole register" {
  tab = open_tab("/")
  tab.click("Backups")
  tab.click("Download a backup")
  [file] = tab.downloads() else panic("there's one download")
  expect backup.read(file.text()) == sample.company()
}

test "restoring asks first, and can be undone" {
  var other = sample.company()
  other.shows[other.shows.keys()[0]].name = "From the backup"
  tab = open_tab("/")
  tab.click("Start my own")
  tab.add_file("backup.json", "application/json", backup.write(other).bytes)

  for answer in ["Cancel", "Replace"] {
    expect tab.is_visible("Dress your first show")
    tab.click("Backups")
    tab.type("Restore a backup", "backup.json")
    tab.click(answer)
  }

  expect tab.texts(css("h1")) == ["From the backup"]
  tab.click("Undo")
  expect tab.is_visible("Dress your first show")
}

test "emptying the keeper's own register asks first, and can be undone and redone" {
  var company = Company()
  for tag in ["F-1", "F-2"] { company.piece(tag, 64, 72) }
  company.titled("La Negra", ["Bea", "Ana"].map(name => company.dancer(name, 66)))
  tab = visit.open(company, "/")
  expect worn(tab) == ["Bea", "F-1", "Ana", "F-2"]

  choose(tab, "Backups", "Empty the register")
  expect tab.is_visible("Replace the register with an empty one?")
  tab.click("Replace")
  expect tab.texts(css("h1")) == ["Dress your first show"]

  tab.click("Undo")
  expect tab.texts(css("h1")) == ["Gala"] and worn(tab) == ["Bea", "F-1", "Ana", "F-2"]
  tab.press("ctrl+shift+z")
  expect tab.texts(css("h1")) == ["Dress your first show"]
}

test "a file that isn't a backup changes nothing" {
  tab = open_tab("/")
  tab.add_file("notes.json", "application/json", "\{}".bytes)
  tab.click("Backups")
  tab.type("Restore a backup", "notes.json")
  expect tab.is_visible("That file isn't a Vestuario backup, so nothing was changed.")
  expect tab.is_disabled("Undo")
}

test "the keeper is told when a change can't be saved" {
  tab = open_tab("/?tab=gaps")
  wait(1s)
  tab.set_storage_full(true)
  tab.click("Mark JF-6 as done")
  expect tab.has_text(css(".notice"), "couldn't save your changes")
  expect tab.is_visible("Gaps 2")
}

test "the keeper is told when what was saved can't be read" {
  tab = open_tab("/")
  put_saved_text(tab, "damaged")
  tab.reload()
  expect tab.has_text(css(".notice"), "couldn't be read")
  choose(tab, "This show", "Pin every piece")
  expect tab.stored(:unsent, "wardrobe.unread") == "damaged"
}

// An earlier version of the page could save either of these.
test "a saved register with a loose end isn't lost" {
  set_time_limit(120s)
  var register = sample.company()
  register.shows[register.shows.keys()[0]].name = "My own"
  if each(false, true) {
    register.pieces.retain((_, it) => it.tag != "JF-1")
  } else {
    register.last_id -= 1
  }

  tab = open_tab("/")
  put_saved(tab, register)
  tab.reload()
  expect tab.texts(css("h1")) == ["My own"]
}

// JF-1 is pinned in the gala, so the copy in the open form has a pin of a piece that has gone.
test "a show that's copied while another tab deletes a pinned piece is saved without it" {
  set_time_limit(120s)
  tab = open_tab("/")
  tab.click("Shows")
  tab.click("New show from this one")
  tab.type("Name", "Matinee")

  other = open_tab("/pieces")
  other.type(css("input[type=search]"), "JF-1")
  wait(1s)
  other.click("JF-1")
  other.click("Delete")
  tab.click("Save")
  tab.reload()
  expect tab.texts(css("h1")) == ["Matinee"] and tab.count(css(".pinned")) == 0
}

test "a dancer who's saved after another tab has undone adding her is in the register" {
  set_time_limit(120s)
  other = open_tab("/dancers")
  other.click("Add dancer")
  other.type("Name", "Ana")
  other.click("Save")

  tab = open_tab("/dancers")
  tab.click("Ana")
  tab.type("Height", "162")
  other.click("Undo")
  tab.click("Save")
  tab.click("Save mine")
  tab.reload()
  expect tab.texts(css("tbody tr")).count(row => row.starts_with("Ana 162")) == 1
}

test "a dancer who's cast in a costume that another tab deletes can be cast in another" {
  set_time_limit(120s)
  tab = open_tab("/")
  tab.click("Add dance")
  tab.type("Title", "El Rascapetate")
  tab.type("Add a costume", "Chiapaneca")
  tab.type("Dancers in Chiapaneca", "ximena")
  tab.click(role(:option, "Ximena Orozco"))

  other = open_tab("/costumes")
  other.click("Edit Chiapaneca")
  other.click("Delete")
  tab.click("Save")

  tab.click("Edit dance")
  tab.type("Add a costume", "Jalisco ranchera")
  tab.type("Dancers in Jalisco ranchera", "ximena")
  expect tab.is_visible(role(:option, "Ximena Orozco"))
}
