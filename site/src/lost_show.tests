// What's open in a show must leave the other shows alone, if that one goes.
import test_tabs { BrowserTab, css, open_tab, wait }
import ./covering { pins, saved }
import ./rules/company { Company }
import ./visit { choose, copy_show }

with test_tabs

// Ana is pinned to F-1.
fn gala() -> Company {
  var company = Company()
  skirts = ["F-1", "F-2", "F-3"].map(tag => company.piece(tag, 64, 72))
  cast = ["Ana", "Bea", "Cata"].map(name => company.dancer(name, 66))
  company.pin(company.titled("La Negra", cast), cast[0], skirts[0])
  company
}

fn open_copy(company: Company) -> BrowserTab {
  tab = visit.open(company, "/")
  copy_show(tab)
  tab
}

test "the picker closes when another tab deletes its show, and doesn't come back with it" {
  tab = open_copy(gala())
  tab.click("Ana's skirt: F-1")
  expect tab.is_visible("Pin F-2")

  other = open_tab("/")
  choose(other, "This show", "Rename or delete")
  other.click("Delete")
  expect tab.count(css("dialog")) == 0 and tab.texts(css("h1")) == ["Gala"]
  expect pins(tab) == ["Ana F-1"]

  other.click("Undo")
  expect tab.count(css("dialog")) == 0 and tab.texts(css("h1")) == ["Gala, again"]
}
