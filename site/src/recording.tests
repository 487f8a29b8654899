// Record as worn keeps the plan that's on screen, and the next show prefers those pieces.
import test_tabs { BrowserTab, css, open_tab, role }
import ./rules/company { Company }
import ./rules/wardrobe { Costume }
import ./visit { ask_to_swap, choose, copy_show, on_cards, pins, put_saved, saved, worn }

with test_tabs

// Ana has worn nothing, Bea F-1 and F-2, and Cata F-1.
fn three_dances() -> Company {
  var company = Company()
  (first, second) = (company.piece("F-1", 64, 72), company.piece("F-2", 64, 72))
  company.piece("F-3", 64, 72)
  ana = company.dancer("Ana", 66)
  (bea, cata) =
    (company.dancer("Bea", 66, wore: [first, second]), company.dancer("Cata", 66, wore: [first]))
  company.titled("La Bamba", [ana], pause: 600)
  company.titled("La Negra", [bea, cata], length: 200)
  company.titled("Jarabe", [cata])
  company
}

fn histories(tab: BrowserTab) -> List<Text> {
  register = saved(tab)
  register.dancers.map((_, it) => it.wore.map(id => register.pieces[id].tag).join(" "))
}

fn record(tab: BrowserTab) { choose(tab, "This show", "Record as worn") }

test "recording changes nobody's piece, nor does recording again or a reload" {
  tab = visit.open(three_dances(), "/?tab=racks")
  cards = on_cards(tab)
  expect cards == ["Ana", "F-3", "Bea", "F-2", "Cata", "F-1", "F-1"]
  for _ in 0..2 {
    record(tab)
    expect on_cards(tab) == cards
  }

  tab.reload()
  expect on_cards(tab) == cards and histories(tab) == ["F-3", "F-1 F-2", "F-1"]
}

test "the page says that recording pins every piece, and one Undo takes it all back" {
  tab = visit.open(three_dances(), "/")
  record(tab)
  expect tab.has_text(css(".toast"), "Recorded, and every piece is pinned.")
  expect pins(tab) == ["Ana F-3", "Bea F-2", "Cata F-1", "Cata F-1"]

  record(tab)
  tab.click("Undo")
  expect saved(tab) == three_dances().register and tab.is_disabled("Undo")
}

test "nothing is recorded over another tab's change that isn't on screen yet" {
  var company = three_dances()
  tab = visit.open(company, "/")
  (ana, first) = (company.register.dancers.keys()[0], company.register.pieces.keys()[0])
  company.pin(company.show().dances[0].id, ana, first)
  put_saved(tab, company.register, is_heard: false)
  record(tab)
  expect saved(tab) == company.register
  expect tab.has_text(css(".toast"), "The register has changed, so that wasn't recorded.")
}

fn start_next_show(tab: BrowserTab) {
  copy_show(tab)
  choose(tab, "This show", "Take out every pin")
}

test "the next show has the plan that was recorded" {
  tab = visit.open(three_dances(), "/?tab=racks")
  record(tab)
  start_next_show(tab)
  expect on_cards(tab) == ["Ana", "F-3", "Bea", "F-2", "Cata", "F-1", "F-1"]
}

fn swap_and_record(tab: BrowserTab) {
  ask_to_swap(tab, "Ana", "Bea")
  tab.click("Confirm")
  tab.click("Program")
  record(tab)
}

// Ana had worn F-1 and Bea F-2. They swapped in Gala, and this tab has the show after that.
fn after_swap() -> BrowserTab {
  var company = Company()
  skirts = company.costume
  ana = company.dancer("Ana", 66, wore: [company.piece("F-1", 64, 72)])
  bea = company.dancer("Bea", 66, wore: [company.piece("F-2", 64, 76)])
  company.costume = company.register.put_costume(Costume { name: "Veracruz", kinds: [:dress] })
  for tag in ["V-1", "V-2"] { company.piece(tag, 64, 76, kind: :dress) }
  company.titled("La Bamba", [ana, bea])
  company.start_another_show("Fandango")
  company.costume = skirts
  company.titled("La Negra", [ana, bea])

  tab = visit.open(company, "/")
  swap_and_record(tab)
  start_next_show(tab)
  tab
}

const swapped: List<Text> = ["Ana", "F-2", "Bea", "F-1"]

test "the next show remembers a swap, through a reload and a backup, and then the swap back" {
  set_time_limit(120s)
  tab = after_swap()
  expect worn(tab) == swapped
  tab.reload()
  expect worn(tab) == swapped

  tab.click("Backups")
  tab.click("Download a backup")
  other = open_tab("/", browser: "another")
  other.add_file("backup.json", "application/json", tab.downloads()[0].body)
  other.click("Backups")
  other.type("Restore a backup", "backup.json")
  expect worn(other) == swapped

  swap_and_record(other)
  start_next_show(other)
  expect worn(other) == ["Ana", "F-1", "Bea", "F-2"]
}

fn edit_dancer(tab: BrowserTab, name: Str, steps: fn()) {
  tab.click("Dancers")
  tab.click(name)
  steps()
  tab.click("Save")
  tab.click("Show")
}

test "a swap outlasts another costume's show and a new height, but gives way to fill a gap" {
  set_time_limit(120s)
  tab = after_swap()
  choose(tab, "Shows", "Fandango")
  record(tab)
  choose(tab, "Shows", "Feria, again")
  expect worn(tab) == swapped

  edit_dancer(tab, "Ana", () => tab.type("Height", "160"))
  expect worn(tab) == swapped
  edit_dancer(tab, "Bea", () => tab.type("Waist", "74"))
  expect worn(tab) == ["Ana", "F-1", "Bea", "F-2"] and tab.is_visible("Gaps")
}

test "a piece that's taken out of a history and typed in again counts as oldest" {
  set_time_limit(120s)
  tab = after_swap()
  for (name, label) in [("Ana", "F-2 skirt"), ("Bea", "F-1 skirt")] {
    edit_dancer(tab, name, () => {
      tab.click("Remove: {label}")
      tab.type("Has worn before", label)
      tab.click(role(:option, label))
    })
  }

  expect histories(tab) == ["F-1 F-2", "F-2 F-1"] and worn(tab) == ["Ana", "F-1", "Bea", "F-2"]
}

test "in the sample gala, every card reads the same after recording, and in the next show" {
  set_time_limit(120s)
  tab = open_tab("/?tab=racks")
  cards = on_cards(tab)
  record(tab)
  expect on_cards(tab) == cards
  start_next_show(tab)
  expect on_cards(tab) == cards
}
