// Opens the page on a test's own company, and takes the steps that many tests share.
import test_tabs { BrowserTab, css, open_tab }
import ./rules/backup
import ./rules/company { Company }

pub fn open(company: Company, address: Str) -> BrowserTab {
  tab = open_tab(address)
  tab.store(:unsent, "wardrobe", backup.write(company.register))
  tab.reload()
  tab
}

pub fn choose(tab: BrowserTab, menu: Str, item: Str) {
  tab.click(menu)
  tab.click(item)
}

// Each dancer in the dance that's picked, followed by their pieces.
pub fn worn(tab: BrowserTab) -> List<Text> { tab.texts(css(".who strong, .piece b")) }

// Opens a copy of the show, with its pins.
pub fn copy_show(tab: BrowserTab) {
  choose(tab, "Shows", "New show from this one")
  tab.click("Save")
}
