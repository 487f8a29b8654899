import test_tabs { BrowserTab, css, open_tab }
import time
import ../covering { choose_out, gala, preview, previewing, put_out }
import ../rules/company { Company }
import ../visit { part, put_saved, saved }

with test_tabs

fn on_card(tab: BrowserTab, name: Str, selector: Str) -> List<Text> {
  tab.texts(css(".rack[aria-label='{name}'] {selector}"))
}

test "a rack list has what to hang, each dance, and who gets a shared piece next" {
  tab = open_tab("/")
  tab.click("Rack lists")
  expect tab.count(css(".rack")) == 12
  expect on_card(tab, "Lupita Arámbula", ".rail li")
    == ["JB-1", "JF-1", "TR-1", "VV-1", "VD-1", "RB-1"]
  expect on_card(tab, "Lupita Arámbula", "h3") == [
    "0:00 El Son de la Negra",
    "13:00 La Bamba",
    "41:15 El Gavilancillo",
    "44:55 Jarabe Tapatío",
  ]
  expect on_card(tab, "Lupita Arámbula", ".pass") == [
    "Then give it to Paloma Íñiguez for La Bruja",
    "Then give it to Paloma Íñiguez for La Bruja",
    "Then give it to Itzel Navarro for Jarabe Michoacano",
  ]
  expect on_card(tab, "Itzel Navarro", ".items li")
    .has("RB-1 Red rebozo Get it from Lupita Arámbula")
  expect not on_card(tab, "Itzel Navarro", ".rail li").has("RB-1")
}

test "a shared piece hangs on its first wearer's rack, and both cards tell of the handover" {
  var company = Company()
  company.piece("F-1", 64, 72)
  company.titled("La Negra", [company.dancer("Ana", 66)], pause: 180)
  company.titled("Jarabe", [company.dancer("Bea", 66)])
  tab = visit.open(company, "/?tab=racks")
  lines = ":is(.rail li, p:not(.occasion), .pass)"
  expect on_card(tab, "Ana", lines) == ["F-1", "Then give it to Bea for Jarabe"]
  expect on_card(tab, "Bea", lines) == ["Nothing starts on this rack.", "Get it from Ana"]
}

test "a dancer's missing pieces are on her list too" {
  tab = open_tab("/?tab=racks")
  expect on_card(tab, "Renata Plascencia", ".danger") == ["No skirt", "No skirt", "No rebozo"]
}

// Ximena has 5:35 between La Bruja and El Gavilancillo, and Itzel 4:25 before Jarabe Tapatío.
test "a dancer's own change is marked when it's shorter than the changing time" {
  tab = open_tab("/?tab=handovers")
  tab.type("Clothes", "5:00")
  tab.click("Rack lists")
  expect on_card(tab, "Itzel Navarro", ".rushed") == ["Quick change: only 4:25"]
  expect on_card(tab, "Ximena Orozco", ".rushed") == []
}

test "every card names its show, and the date if it has one" {
  is_dated = each(false, true)
  var company = Company()
  company.titled("La Negra", [company.dancer("Ana", 66), company.dancer("Bea", 70)])
  if is_dated {
    company.register.shows[company.show_id].date = time.Date.parse("2027-03-14")
  }

  tab = visit.open(company, "/?tab=racks")
  heading = if is_dated { "Gala · Mar 14, 2027" } else { "Gala" }
  expect tab.texts(css(".rack .occasion")) == [heading, heading]
}

fn after_cover() -> BrowserTab {
  tab = previewing(gala(), "Ana", substitute: "Eva")
  tab.click("Confirm")
  tab
}

fn headings(tab: BrowserTab) -> List<Text> { tab.texts(css("h2")) }

test "after a cover, just the moves and the changed cards are shown and printed" {
  tab = after_cover()
  for is_printing in [false, true] {
    tab.set_printing(is_printing)
    expect tab.texts(css(".moves li, .moves p, .rack h2, .occasion")) == [
      "F-1 goes from Ana's rack to Eva's rack.",
      "Take down Ana's card.",
      "Eva",
      "Gala · Mar 14, 2027",
    ]
    expect tab.is_visible("Show all cards") != is_printing
    expect tab.is_visible(css(".toast")) != is_printing
  }

  tab.set_printing(false)
  tab.click("Show all cards")
  expect headings(tab) == ["Bea", "Cata", "Eva"]
}

test "all the cards are back after an Undo, and not after a look at another screen" {
  tab = after_cover()
  for target in ["Dancers", "Show", "Rack lists"] { tab.click(target) }
  expect headings(tab) == ["Pieces to move", "Eva"]
  tab.click("Undo")
  expect headings(tab) == ["Ana", "Bea", "Cata"]
}

test "the cover's list outlasts the absent dancer's record, but not a change to a card" {
  tab = after_cover()
  var register = saved(tab)
  register.remove_dancer(register.dancers.keys()[0])
  put_saved(tab, register)
  expect tab.texts(css(".moves li")) == ["F-1 goes from Ana's rack to Eva's rack."]

  register.shows.value_at(0).dances[1].title = "La Bruja"
  put_saved(tab, register)
  expect headings(tab) == ["Bea", "Cata", "Eva"]
}

test "the pieces to move are shown even if no card is left" {
  var company = Company()
  company.piece("F-1", 64, 72)
  company.titled("La Negra", [company.dancer("Ana", 66)])
  tab = previewing(company, "Ana")
  tab.click("Confirm")
  expect tab.texts(css(".moves li, .moves p")) == [
    "F-1 goes from Ana's rack to the store.",
    "Take down Ana's card.",
    "No card has to be printed again.",
  ]
}

test "a cover that moves no piece and changes no card says so" {
  var company = Company()
  ana = company.dancer("Ana", 66, wore: [company.piece("F-1", 64, 72)])
  company.titled("La Negra", [ana, company.dancer("Bea", 66)])
  tab = put_out(company, "Bea")
  expect tab.is_visible("Everyone is in this dance already.")

  tab.click("Nobody")
  preview(tab)
  tab.click("Confirm")
  expect tab.is_visible("The casts are changed, and every piece is pinned. Undo takes it all back.")
  expect tab.count(css(".rack")) == 0
  expect tab.texts(css(".moves li, .moves p")) == [
    "Every piece starts where it did.",
    "Take down Bea's card.",
    "No card has to be printed again.",
  ]
}

// Each card's words, by its dancer's name.
fn drawn_cards(tab: BrowserTab) -> Map<Text, Text> {
  Map.of(tab.texts(css(".rack h2")), name => (name, on_card(tab, name, "> *").join(" ")))
}

test "in the sample gala, the cards that the preview names are just those that read differently" {
  set_time_limit(120s)
  tab = open_tab("/?tab=racks")
  hung = drawn_cards(tab)
  choose_out(tab, each("Lupita Arámbula", "Itzel Navarro", "Renata Plascencia"))
  tab.click(css(".stand-in:first-child .ghost"))
  preview(tab)
  (to_print, to_take_down) = (part(tab, "Cards to print again"), part(tab, "Cards to take down"))

  tab.click("Confirm")
  expect drawn_cards(tab).keys() == to_print
  tab.click("Show all cards")
  now = drawn_cards(tab)
  expect to_print == now.keys().filter(name => hung.get(name) != now[name])
  expect to_take_down == hung.keys().filter(name => not now.has(name))
  expect 0 < to_print.size < now.size
}
