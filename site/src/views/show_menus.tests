import test_tabs { BrowserTab, css, open_tab }
import ../visit { choose }

with test_tabs

fn add_show(tab: BrowserTab, name: Str) {
  choose(tab, "Shows", "New show")
  tab.type("Name", name)
  tab.click("Save")
}

test "a copy of a show has its own program, and stays open after a reload" {
  tab = open_tab("/")
  choose(tab, "Shows", "New show from this one")
  tab.type("Name", "Matinee")
  tab.click("Save")
  tab.click("Edit dance")
  tab.click("Delete")
  expect tab.count(css(".dance")) == 7

  choose(tab, "Shows", "Gala at the Teatro Degollado")
  tab.reload()
  expect tab.texts(css("h1")) == ["Gala at the Teatro Degollado"] and tab.count(css(".dance")) == 8
}

test "every piece can be pinned, and unpinned" {
  tab = open_tab("/")
  choose(tab, "This show", "Pin every piece")
  expect tab.count(css(".pinned")) == 20
  choose(tab, "This show", "Take out every pin")
  expect tab.count(css(".pinned")) == 0
}

test "what's recorded as worn is given again, once its pin is out" {
  tab = open_tab("/")
  tab.click("Danza de los Viejitos")
  tab.click("Mateo Zepeda's sarape: SR-1")
  tab.click("Pin SR-3")
  choose(tab, "This show", "Record as worn")
  choose(tab, "This show", "Take out every pin")
  expect tab.is_visible("Mateo Zepeda's sarape: SR-3")
}

test "with the last show deleted, the page says how to begin, and an empty show has no errors" {
  tab = open_tab("/")
  choose(tab, "This show", "Rename or delete")
  tab.click("Delete")
  tab.click("New show")
  tab.click("Save")
  expect tab.is_visible("Give the show a name.")
  tab.type("Name", "Fiestas de Octubre")
  tab.click("Save")

  for (name, message) in [
    ("Handovers", "No piece has to change hands in this show."),
    ("Gaps", "There's nothing to sew."),
    ("Rack lists", "Put some dancers in the program, and each will get a rack list."),
    ("Program", "Add the first dance, and say who's in it and what they wear."),
  ] {
    tab.click(name)
    expect tab.is_visible(message)
  }
}

test "a show that's added in another tab doesn't close this tab's form" {
  set_time_limit(120s)
  tab = open_tab("/")
  tab.click("Add dance")
  tab.type("Title", "El Rascapetate")

  add_show(open_tab("/"), "Matinee")
  expect tab.texts(css("h1")) == ["Gala at the Teatro Degollado"]
  tab.click("Save")
  expect tab.is_visible("9. El Rascapetate")
}

type Arrival = first_visit | added | picked | after_delete | after_undo | restored

test "however a tab came to its show, it stays there while other tabs add shows" {
  set_time_limit(120s)
  (tab, arrival) = (open_tab("/"), each(Arrival.all))
  if arrival != :first_visit { add_show(tab, "Matinee") }
  match arrival {
    :first_visit | :added => {}
    :picked => choose(tab, "Shows", "Gala at the Teatro Degollado")
    :after_undo => tab.click("Undo")
    :after_delete | :restored => {
      choose(tab, "This show", "Rename or delete")
      tab.click("Delete")
      if arrival == :restored { tab.click("Undo") }
    }
  }

  name = if arrival is :added | :restored { "Matinee" } else { "Gala at the Teatro Degollado" }
  expect tab.texts(css("h1")) == [name]
  add_show(open_tab("/"), "Elsewhere")
  expect tab.texts(css("h1")) == [name]
}
