// Opens the page on a test's own company.
import test_tabs { BrowserTab, open_tab }
import ./rules/backup
import ./rules/company { Company }

pub fn open(company: Company, address: Str) -> BrowserTab {
  tab = open_tab(address)
  tab.store(:unsent, "wardrobe", backup.write(company.register))
  tab.reload()
  tab
}
