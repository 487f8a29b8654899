import test_tabs { BrowserTab, css, open_blank_tab, open_tab, role, wait }

with test_tabs

test "a backup holds the whole register" {
  tab = open_tab("/")
  tab.click("Backups")
  tab.click("Download a backup")
  [file] = tab.downloads() else panic("there's one download")
  expect backup.read(file.text()) == sample.company()
}

test "restoring asks first, and can be undone" {
  var other = sample.company()
  other.shows[other.shows.keys()[0]].name = "From the backup"
  tab = open_tab("/")
  tab.click("Start my own")
  tab.add_file("backup.json", "application/json", backup.write(other).bytes)

  for answer in ["Cancel", "Replace"] {
    expect tab.is_visible("Dress your first show")
    tab.click("Backups")
    tab.type("Restore a backup", "backup.json")
    tab.click(answer)
  }

  expect tab.texts(css("h1")) == ["From the backup"]
  tab.click("Undo")
  expect tab.is_visible("Dress your first show")
}

test "a file that isn't a backup changes nothing" {
  tab = open_tab("/")
  tab.add_file("notes.json", "application/json", "\{}".bytes)
  tab.click("Backups")
  tab.type("Restore a backup", "notes.json")
  expect tab.is_visible("That file isn't a Vestuario backup, so nothing was changed.")
  expect tab.is_disabled("Undo")
}

test "the keeper is told when a change can't be saved" {
  tab = open_tab("/?tab=gaps")
  tab.set_storage_full(true)
  tab.click("Mark JF-6 as done")
  expect tab.has_text(css(".notice"), "couldn't save your changes")
  expect tab.is_visible("Gaps 2")
}

test "the keeper is told when what was saved can't be read" {
  tab = open_tab("/")
  tab.store(:unsent, "wardrobe", "damaged")
  tab.reload()
  expect tab.has_text(css(".notice"), "couldn't be read")
}

fn expect_save_refused(tab: BrowserTab) {
  tab.click("Save")
  expect tab.is_visible("That wasn't saved, because the register changed meanwhile. Try again.")
  tab.reload()
  expect not tab.has_text(css(".notice"), "couldn't be read")
}

// JF-1 is pinned in the gala, so the copy in the open form has a pin of a piece that has gone.
test "a show that's copied while another tab deletes a pinned piece doesn't lose the register" {
  set_time_limit(120s)
  tab = open_tab("/")
  tab.click("Shows")
  tab.click("New show from this one")

  other = open_tab("/pieces")
  other.type(css("input[type=search]"), "JF-1")
  wait(1s)
  other.click("JF-1")
  other.click("Delete")
  expect_save_refused(tab)
}

test "a dancer who's saved after another tab has undone adding her doesn't lose the register" {
  set_time_limit(120s)
  other = open_tab("/dancers")
  other.click("Add dancer")
  other.type("Name", "Ana")
  other.click("Save")

  tab = open_tab("/dancers")
  tab.click("Ana")
  other.click("Undo")
  expect_save_refused(tab)
}
