// What Swap with… offers, previews, confirms and refuses.
import test_tabs { BrowserTab, css, wait }
import ../rules/company { Company, with_old_pin }
import ../rules/wardrobe { Costume, DancerId, Kind }
import ../visit { ask_to_swap, on_cards, part, pins, put_saved, saved, worn }

with test_tabs

// Each dancer wore a skirt of her own, and they all fit everyone.
fn dancers(edit company: Company, names: [Str]) -> List<DancerId> {
  List.filled_by(names.size, at => {
    company.dancer(names[at], 66, wore: [company.piece("F-{at + 1}", 64, 72)])
  })
}

fn la_negra() -> Company {
  var company = Company()
  company.titled("La Negra", dancers(edit company, ["Ana", "Bea", "Cata"]))
  company
}

fn swapping(company: Company) -> BrowserTab {
  tab = visit.open(company, "/")
  ask_to_swap(tab, "Ana", "Bea")
  tab
}

test "the preview names the dance and says that all will be pinned, and Cancel changes nothing" {
  tab = swapping(la_negra())
  expect tab.texts(css("dialog h2, .preview h3, .preview li, footer p")) == [
    "Swap Ana with Bea",
    "Dances",
    "La Negra: Ana would have skirt F-2. Bea would have skirt F-1.",
    "Gaps",
    "No gap would open or be filled.",
    "Pieces to move",
    "F-1 goes from Ana's rack to Bea's rack.",
    "F-2 goes from Bea's rack to Ana's rack.",
    "Cards to print again",
    "Ana",
    "Bea",
    "Confirming swaps their outfits in these dances, and pins every piece that's then worn in this show.",
  ]

  tab.click("Cancel")
  expect saved(tab) == la_negra().register and tab.is_disabled("Undo")
  expect tab.count(css("dialog")) == 0 and tab.is_focused("Ana: Swap with…")
}

test "Confirm pins every piece and shows what to move and print, and one Undo takes it back" {
  tab = swapping(la_negra())
  tab.click("Confirm")
  expect tab.is_visible(
    "The outfits are swapped, and every piece is pinned. Undo takes it all back."
  )
  expect tab.texts(css(".moves li"))
    == ["F-1 goes from Ana's rack to Bea's rack.", "F-2 goes from Bea's rack to Ana's rack."]
  expect on_cards(tab) == ["Ana", "F-2", "Bea", "F-1"]

  tab.click("Undo")
  expect on_cards(tab) == ["Ana", "F-1", "Bea", "F-2", "Cata", "F-3"]
  expect saved(tab) == la_negra().register and tab.is_disabled("Undo")

  tab.click("Redo")
  tab.reload()
  tab.click("Program")
  expect worn(tab) == ["Ana", "F-2", "Bea", "F-1", "Cata", "F-3"] and tab.count(css(".pinned")) == 3
  expect pins(tab) == ["Ana F-2", "Bea F-1", "Cata F-3"] and tab.browser_messages() == []
}

test "a swap from either of two dances names both, and replaces the pins in both" {
  var company = Company()
  cast = dancers(edit company, ["Ana", "Bea"])
  for title in ["La Negra", "Jarabe"] {
    dance = company.titled(title, cast)
    for at, piece in company.register.pieces.keys() { company.pin(dance, cast[at], piece) }
  }

  tab = visit.open(company, "/")
  tab.click(each("La Negra", "Jarabe"))
  ask_to_swap(tab, "Ana", "Bea")
  expect part(tab, "Dances") == [
    "La Negra: Ana would have skirt F-2. Bea would have skirt F-1.",
    "Jarabe: Ana would have skirt F-2. Bea would have skirt F-1.",
  ]

  tab.click("Confirm")
  expect pins(tab) == ["Ana F-2", "Ana F-2", "Bea F-1", "Bea F-1"] and tab.is_visible("Gaps")
  expect on_cards(tab) == ["Ana", "F-2", "F-2", "Bea", "F-1", "F-1"]
}

test "matching outfits are traded whole, and another costume isn't" {
  kinds: List<Kind> = [:blouse, :skirt]
  var company = Company(kinds: kinds, matched: kinds)
  cast = [("Ana", "R", "Rosa"), ("Bea", "A", "Azul")].map(((name, letter, set)) => {
    blouse = company.piece("{letter}B", 64, 72, kind: :blouse, set: set)
    company.dancer(name, 66, wore: [blouse, company.piece("{letter}F", 64, 72, set: set)])
  })

  company.titled("La Negra", cast)
  company.costume = company.register.put_costume(Costume { name: "Veracruz", kinds: [:dress] })
  for at, id in cast {
    dress = company.piece("V-{at + 1}", 64, 72, kind: :dress)
    company.register.dancers[id].wore.push(dress)
  }

  company.titled("La Bamba", cast)
  tab = swapping(company)
  expect part(tab, "Dances")
    == ["La Negra: Ana would have blouse AB and skirt AF. Bea would have blouse RB and skirt RF."]
  tab.click("Confirm")
  expect on_cards(tab) == ["Ana", "AB", "AF", "V-1", "Bea", "RB", "RF", "V-2"]
}

test "a gap is traded too" {
  var company = Company()
  company.titled("La Negra", dancers(edit company, ["Ana"]) + [company.dancer("Bea", 66)])
  tab = swapping(company)
  expect part(tab, "Dances") == ["La Negra: Ana would have no skirt. Bea would have skirt F-1."]

  tab.click("Confirm")
  tab.click("Gaps 1")
  expect tab.texts(css(".gaps .headline")) == ["Ana has no skirt in La Negra"]
  expect pins(tab) == ["Bea F-1"]
}

fn offers(tab: BrowserTab, name: Str) -> List<Text> {
  tab.click("{name}: Swap with…")
  names = tab.texts(css("[role=menuitem]"))
  tab.press("escape")
  names
}

test "only those in the dance and the costume are offered, and a dance alone keeps its pin" {
  var company = Company()
  [ana, bea, cata, _] = dancers(edit company, ["Ana", "Bea", "Cata", "Dora"]) else panic("four")
  company.titled("La Negra", [ana, bea], pause: 180)
  company.pin(company.titled("Jarabe", [ana]), ana, company.register.pieces.keys()[2])
  company.costume = company.register.put_costume(Costume { name: "Veracruz", kinds: [:dress] })
  company.piece("V-1", 64, 72, kind: :dress)
  company.register.shows[company.show_id].dances[0].cast[cata] = company.costume

  tab = visit.open(company, "/")
  expect worn(tab) == ["Ana", "F-1", "Bea", "F-2", "Cata", "V-1"]
  expect offers(tab, "Ana") == ["Bea"]
  expect offers(tab, "Cata") == ["Nobody else wears this costume here"]
  ask_to_swap(tab, "Ana", "Bea")
  expect part(tab, "Dances") == ["La Negra: Ana would have skirt F-2. Bea would have skirt F-1."]
  tab.click("Confirm")
  expect on_cards(tab) == ["Ana", "F-2", "F-3", "Bea", "F-1"]
}

test "the others are offered in the order of their names" {
  var company = Company()
  company.titled("La Negra", dancers(edit company, ["Zoe", "Bea", "Ángela", "Cata"]))
  expect offers(visit.open(company, "/"), "Bea") == ["Ángela", "Cata", "Zoe"]
}

// Why the swap that's open is refused. It can only be closed, and that changes nothing.
fn reasons(tab: BrowserTab, company: Company) -> List<Text> {
  lines = tab.texts(css(".refusal p"))
  expect lines[0] == "They can't swap, and nothing has changed."
  expect tab.texts(css("dialog button")) == ["Close"]
  tab.click("Close")
  expect saved(tab) == company.register and tab.is_disabled("Undo")
  lines[1..]
}

test "a piece that doesn't fit stops the swap" {
  var company = Company()
  ana = company.dancer("Ana", 66, wore: [company.piece("F-1", 64, 72)])
  company.titled("La Negra", [ana, company.dancer("Bea", 71, wore: [company.piece("F-2", 70, 78)])])
  expect reasons(swapping(company), company)
    == ["F-2 doesn't fit Ana. It's 4 cm too loose at the waist."]
}

test "so does one that's in repair, or no longer in the costume" {
  var company = la_negra()
  (dance, cast) = (company.show().dances[0].id, company.register.dancers.keys())
  for at, piece in company.register.pieces.keys() { company.pin(dance, cast[at], piece) }
  company.register.pieces.value_at(0).is_in_repair = true
  company.register.pieces.value_at(1).costumes = []
  expect reasons(swapping(company), company) == [
    "F-2 can't go to Ana. It's no longer in the costume.",
    "F-1 can't go to Bea. It's in repair.",
  ]
}

test "so does anyone's pin that's held back" {
  company = with_old_pin(pause: 30)
  tab = visit.open(company, "/")
  ask_to_swap(tab, "Bea", "Cata")
  expect reasons(tab, company)
    == ["Dora's pin of F-2 in Jarabe is held back.", "Settle it first, under Gaps."]
}

test "so does a piece that couldn't change hands in time" {
  var company = la_negra()
  company.titled("Jarabe", [company.register.dancers.keys()[0]])
  expect reasons(swapping(company), company) == [
    "F-1 can't get from Bea to Ana in time.",
    "There's 0:30 between La Negra and Jarabe, and it takes 3:00.",
  ]
}

test "nothing is confirmed after another tab's change, until a new preview has been seen" {
  var company = la_negra()
  tab = swapping(company)
  company.titled("Jarabe", company.register.dancers.keys())

  // The page may not hear of the change until it tries to save.
  is_heard = each(true, false)
  put_saved(tab, company.register, is_heard: is_heard)
  if not is_heard { tab.click("Confirm") }
  expect saved(tab) == company.register and not tab.is_visible("Confirm")
  expect tab.is_visible("The register has changed since this preview, so it can't be confirmed.")

  wait(1s)
  tab.click("Preview again")
  wait(1s)
  expect part(tab, "Dances").size == 2
  tab.click("Confirm")
  expect on_cards(tab) == ["Ana", "F-2", "F-2", "Bea", "F-1", "F-1"]
}

test "the page says why if another tab deletes one of the two" {
  var company = la_negra()
  tab = swapping(company)
  company.register.remove_dancer(company.register.dancers.keys()[1])
  put_saved(tab, company.register)
  tab.click("Preview again")
  wait(1s)
  expect reasons(tab, company) == ["They no longer wear that costume in any dance together."]
  expect tab.browser_messages() == []
}
