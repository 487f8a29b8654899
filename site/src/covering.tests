// The companies of the owner's cases for Someone is out, and the steps that their tests share.
import test_tabs { BrowserTab, css, wait }
import time
import ./rules/backup
import ./rules/company { Company }
import ./rules/register { Register }
import ./rules/show { Seconds }
import ./rules/wardrobe { Costume, Piece }
import ./visit

// Ana and Bea dance La Negra, and Cata dances La Bamba 0:30 later. Dora and Eva are in no dance.
pub fn gala() -> Company {
  var company = Company()
  company.piece("F-1", 64, 72)
  company.piece("F-2", 70, 78)
  company.titled("La Negra", [company.dancer("Ana", 66), company.dancer("Bea", 71)])

  company.costume = company.register.put_costume(Costume { name: "Veracruz", kinds: [:dress] })
  company.register.put_piece(Piece { tag: "V-1", kind: :dress, costumes: [company.costume] })
  company.titled("La Bamba", [company.dancer("Cata", 68)])
  _ = (company.dancer("Dora", 76), company.dancer("Eva", 65))
  company.register.shows[company.show_id].date = time.Date.parse("2027-03-14")
  company
}

// Ana dances La Negra and Jarabe in the only skirt. Cata and Eva are in no dance.
pub fn two_dances(pause: Seconds) -> Company {
  var company = Company()
  company.piece("F-1", 64, 72)
  (_, ana, _) = (company.dancer("Eva", 65), company.dancer("Ana", 66), company.dancer("Cata", 68))
  company.titled("La Negra", [ana], pause: pause)
  company.titled("Jarabe", [ana])
  company
}

// Bea is pinned to F-1 and Cata to F-2, and Eva still has a pin for F-1 in that dance.
pub fn with_old_pin(pause: Seconds = 180) -> Company {
  var company = Company()
  (first, second) = (company.piece("F-1", 64, 72), company.piece("F-2", 64, 72))
  (bea, cata) = (company.dancer("Bea", 66), company.dancer("Cata", 66))
  (dora, eva) = (company.dancer("Dora", 66), company.dancer("Eva", 66))
  dance = company.titled("La Negra", [bea, cata], pause: pause)
  company.pin(dance, bea, first)
  company.pin(dance, cata, second)
  company.pin(dance, eva, first)
  company.pin(company.titled("Jarabe", [dora]), dora, second)
  company
}

pub fn open_dialog(company: Company) -> BrowserTab {
  tab = visit.open(company, "/")
  tab.click("This show")
  tab.click("Someone is out")
  tab
}

pub fn put_out(company: Company, name: Str) -> BrowserTab {
  tab = open_dialog(company)
  tab.type("Who is out?", name)
  wait(1s)
  tab
}

pub fn open_dance(tab: BrowserTab, title: Str) {
  tab.click(css(".part strong", text: title))
  wait(1s)
}

pub fn saved(tab: BrowserTab) -> Register {
  backup.read(tab.stored(:unsent, "wardrobe") else "") else panic("the register can't be read")
}

// Each pin of the show, as its dancer and its piece.
pub fn pins(tab: BrowserTab) -> List<Text> {
  register = saved(tab)
  register.shows.value_at(0).pins
    .map((slot, id) => "{register.dancers[slot.dancer].name} {register.pieces[id].tag}")
    .sorted()
}

pub fn preview(tab: BrowserTab) {
  tab.click("Preview")
  wait(1s)
}

// The preview of the first dance going to this substitute, or else to nobody.
pub fn previewing(company: Company, absent: Str, substitute: Str? = none) -> BrowserTab {
  tab = put_out(company, absent)
  if substitute is some(name) { tab.click("Choose {name}") }
  preview(tab)
  tab
}

pub fn part(tab: BrowserTab, title: Str) -> List<Text> {
  tab.texts(css(".preview [aria-label=\"{title}\"] li"))
}
