import test_tabs { BrowserTab, css, open_tab }
import time
import ../rules/company { Company }
import ../visit

with test_tabs

fn on_card(tab: BrowserTab, name: Str, selector: Str) -> List<Text> {
  tab.texts(css(".rack[aria-label='{name}'] {selector}"))
}

test "a rack list has what to hang, each dance, and who gets a shared piece next" {
  tab = open_tab("/")
  tab.click("Rack lists")
  expect tab.count(css(".rack")) == 12
  expect on_card(tab, "Lupita Arámbula", ".rail li")
    == ["JB-1", "JF-1", "TR-1", "VV-1", "VD-1", "RB-1"]
  expect on_card(tab, "Lupita Arámbula", "h3") == [
    "0:00 El Son de la Negra",
    "13:00 La Bamba",
    "41:15 El Gavilancillo",
    "44:55 Jarabe Tapatío",
  ]
  expect on_card(tab, "Lupita Arámbula", ".pass") == [
    "Then give it to Paloma Íñiguez for La Bruja",
    "Then give it to Paloma Íñiguez for La Bruja",
    "Then give it to Itzel Navarro for Jarabe Michoacano",
  ]
  expect on_card(tab, "Itzel Navarro", ".items li")
    .has("RB-1 Red rebozo Get it from Lupita Arámbula")
  expect not on_card(tab, "Itzel Navarro", ".rail li").has("RB-1")
}

test "a dancer's missing pieces are on her list too" {
  tab = open_tab("/?tab=racks")
  expect on_card(tab, "Renata Plascencia", ".danger") == ["No skirt", "No skirt", "No rebozo"]
}

// Ximena has 5:35 between La Bruja and El Gavilancillo, and Itzel 4:25 before Jarabe Tapatío.
test "a dancer's own change is marked when it's shorter than the changing time" {
  tab = open_tab("/?tab=handovers")
  tab.type("Clothes", "5:00")
  tab.click("Rack lists")
  expect on_card(tab, "Itzel Navarro", ".rushed") == ["Quick change: only 4:25"]
  expect on_card(tab, "Ximena Orozco", ".rushed") == []
}

test "every card names its show, and the date if it has one" {
  is_dated = each(false, true)
  var company = Company()
  company.titled("La Negra", [company.dancer("Ana", 66), company.dancer("Bea", 70)])
  if is_dated {
    company.register.shows[company.show_id].date = time.Date.parse("2027-03-14")
  }

  tab = visit.open(company, "/?tab=racks")
  heading = if is_dated { "Gala · Mar 14, 2027" } else { "Gala" }
  expect tab.texts(css(".rack .occasion")) == [heading, heading]
}
