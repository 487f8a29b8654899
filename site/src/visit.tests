// Opens the page on a test's own company, and has the steps and readings that page tests share.
import test_tabs { BrowserTab, css, open_tab, wait }
import ./rules/backup
import ./rules/company { Company }
import ./rules/register { Register }

const saved_under = "wardrobe"

pub fn open(company: Company, address: Str) -> BrowserTab {
  tab = open_tab(address)
  put_saved(tab, company.register)
  tab.reload()
  tab
}

// Opens Gaps, and waits for its alterations.
pub fn open_gaps(company: Company) -> BrowserTab {
  tab = open(company, "/?tab=gaps")
  wait(1s)
  tab
}

// Saves a register as another tab would. A tab that's been asleep doesn't hear of that.
pub fn put_saved(tab: BrowserTab, register: Register, is_heard: Bool = true) {
  put_saved_text(tab, backup.write(register), is_heard: is_heard)
}

pub fn put_saved_text(tab: BrowserTab, text: Str, is_heard: Bool = true) {
  tab.store(:unsent, saved_under, text, is_heard: is_heard)
}

pub fn saved(tab: BrowserTab) -> Register {
  backup.read(saved_text(tab)) else panic("the register can't be read")
}

pub fn saved_text(tab: BrowserTab) -> Text { tab.stored(:unsent, saved_under) else "" }

// Each saved pin of the first show, as its dancer and its piece.
pub fn pins(tab: BrowserTab) -> List<Text> {
  register = saved(tab)
  register.shows.value_at(0).pins
    .map((slot, id) => "{register.dancers[slot.dancer].name} {register.pieces[id].tag}")
    .sorted()
}

pub fn choose(tab: BrowserTab, menu: Str, item: Str) {
  tab.click(menu)
  tab.click(item)
}

// Opens a copy of the show, with its pins.
pub fn copy_show(tab: BrowserTab) {
  choose(tab, "Shows", "New show from this one")
  tab.click("Save")
}

// Asks to swap two dancers of the dance that's picked, and waits for the preview or the refusal.
pub fn ask_to_swap(tab: BrowserTab, one: Str, other: Str) {
  choose(tab, "{one}: Swap with…", css("[role=menuitem]", text: other))
  wait(1s)
}

// Each dancer in the dance that's picked, followed by their pieces.
pub fn worn(tab: BrowserTab) -> List<Text> { tab.texts(css(".who strong, .piece b")) }

// Each rack card's dancer, followed by their pieces.
pub fn on_cards(tab: BrowserTab) -> List<Text> { tab.texts(css(".rack h2, .items b")) }

// The lines under one heading of a cover's or a swap's preview.
pub fn part(tab: BrowserTab, title: Str) -> List<Text> {
  tab.texts(css(".preview [aria-label=\"{title}\"] li"))
}
