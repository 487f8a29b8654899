// The companies and steps that the page tests of Someone is out share.
import test_tabs { BrowserTab, css, wait }
import time
import ./rules/company { Company }
import ./rules/show { Seconds }
import ./rules/wardrobe { Costume, Piece }
import ./visit

// Ana and Bea dance La Negra, and Cata dances La Bamba 0:30 later. Dora and Eva are in no dance.
pub fn gala() -> Company {
  var company = Company()
  company.piece("F-1", 64, 72)
  company.piece("F-2", 70, 78)
  company.titled("La Negra", [company.dancer("Ana", 66), company.dancer("Bea", 71)])

  company.costume = company.register.put_costume(Costume { name: "Veracruz", kinds: [:dress] })
  company.register.put_piece(Piece { tag: "V-1", kind: :dress, costumes: [company.costume] })
  company.titled("La Bamba", [company.dancer("Cata", 68)])
  _ = (company.dancer("Dora", 76), company.dancer("Eva", 65))
  company.register.shows[company.show_id].date = time.Date.parse("2027-03-14")
  company
}

// Ana dances La Negra and Jarabe in the only skirt. Cata and Eva are in no dance.
pub fn two_dances(pause: Seconds) -> Company {
  var company = Company()
  company.piece("F-1", 64, 72)
  (_, ana, _) = (company.dancer("Eva", 65), company.dancer("Ana", 66), company.dancer("Cata", 68))
  company.titled("La Negra", [ana], pause: pause)
  company.titled("Jarabe", [ana])
  company
}

pub fn open_dialog(company: Company) -> BrowserTab {
  tab = visit.open(company, "/")
  visit.choose(tab, "This show", "Someone is out")
  tab
}

pub fn choose_out(tab: BrowserTab, name: Str) {
  visit.choose(tab, "This show", "Someone is out")
  tab.type("Who is out?", name)
  wait(1s)
}

pub fn put_out(company: Company, name: Str) -> BrowserTab {
  tab = visit.open(company, "/")
  choose_out(tab, name)
  tab
}

pub fn open_dance(tab: BrowserTab, title: Str) {
  tab.click(css(".part strong", text: title))
  wait(1s)
}

pub fn preview(tab: BrowserTab) {
  tab.click("Preview")
  wait(1s)
}

// The preview of the first dance going to this substitute, or else to nobody.
pub fn previewing(company: Company, absent: Str, substitute: Str? = none) -> BrowserTab {
  tab = put_out(company, absent)
  if substitute is some(name) { tab.click("Choose {name}") }
  preview(tab)
  tab
}
