import test_tabs { css, open_tab, wait }
import ../rules/company { Company }
import ../rules/wardrobe { Costume }
import ../visit { open }

with test_tabs

// Lupita's RB-1 is the one rebozo that's free after La Bruja, and Itzel is listed before Renata.
test "each gap is listed with its reason" {
  tab = open_tab("/")
  tab.click("Gaps 3")
  expect tab.texts(css(".gaps .headline")) == [
    "Renata Plascencia has no skirt in El Son de la Negra",
    "Renata Plascencia has no skirt in Jarabe Michoacano",
    "Renata Plascencia has no rebozo in Jarabe Michoacano",
  ]
  expect tab.texts(css(".gaps small")) == [
    "The closest is JF-6. It's 3 cm too tight at the waist.",
    "The closest is MF-3. It's 3 cm too tight at the waist.",
    "The closest is RB-2. Citlali Ruiz has it in La Bruja, which leaves 0:30 for a handover that takes 0:45.",
  ]
}

test "an alteration that's marked as done fills the gap that it named" {
  tab = open_tab("/?tab=gaps")
  wait(1s)
  expect tab.texts(css(".stitch"))[0] == "Let the waist out by 3 cm, so that it fits 75–83 cm"
  expect tab.texts(css(".fills li")) == [
    "Fills Renata Plascencia's skirt in El Son de la Negra",
    "Fills Renata Plascencia's skirt in Jarabe Michoacano",
  ]

  for tag in ["JF-6", "MF-3"] {
    tab.click("Mark {tag} as done")
    wait(1s)
  }

  expect tab.texts(css(".gaps .headline"))
    == ["Renata Plascencia has no rebozo in Jarabe Michoacano"]
  expect tab.is_visible("No alteration was found that would fill a gap.")
}

test "the gaps show at once, and a ticket never does beside a plan that it wasn't found for" {
  tab = open_tab("/")
  tab.click("Gaps 3")
  expect tab.count(css(".gaps li")) == 3 and tab.is_visible("Looking for alterations…")
  wait(1s)
  expect tab.count(css(".ticket")) == 2

  tab.click("Choose Renata Plascencia's skirt in Jarabe Michoacano")
  tab.click("Pin MF-1")
  expect tab.count(css(".ticket")) == 0 and tab.is_visible("Looking for alterations…")
  wait(1s)
  expect tab.texts(css(".ticket h3")) == ["JF-6 Green skirt"]
}

test "a double click doesn't also mark the ticket that slides up under it" {
  tab = open_tab("/?tab=gaps")
  wait(1s)
  tab.double_click("Mark JF-6 as done")
  wait(1s)
  expect tab.is_visible("Mark MF-3 as done")
}

test "a pin that doesn't fit is honored, and is listed to be checked" {
  tab = open_tab("/?tab=gaps")
  tab.click("Choose Renata Plascencia's skirt in Jarabe Michoacano")
  tab.click("Pin MF-1")
  expect tab.count(css(".gaps li")) == 2
  expect tab.texts(css(".doubts .headline"))
    == ["Renata Plascencia wears MF-1 in Jarabe Michoacano"]
  expect tab.texts(css(".doubts small"))
    == ["It's 15 cm too tight at the waist, 11 cm too tight at the hips and 6 cm too short."]
}

type Mishap = repair | growth | no_measurement | other_costume

// Ana is pinned to F-1, and F-2 is spare.
fn pinned_before(mishaps: [Mishap]) -> Company {
  var company = Company()
  (skirt, ana) = (company.piece("F-1", 64, 72), company.dancer("Ana", 66))
  company.piece("F-2", 64, 76)
  company.pin(company.titled("La Negra", [ana]), ana, skirt)

  edit register = company.register
  other = register.put_costume(Costume { name: "Sinaloa", kinds: [:skirt] })
  for mishap in mishaps {
    match mishap {
      :repair => register.pieces[skirt].is_in_repair = true
      :growth => register.dancers[ana].body[:waist] = 74
      :no_measurement => register.dancers[ana].body.clear()
      :other_costume => register.pieces[skirt].costumes = [other]
    }
  }

  company
}

test "a pinned piece that can't be worn is listed, counted and printed with each reason" {
  set_time_limit(120s)
  cases: List<(List<Mishap>, Text)> = [
    ([:repair], "It's in repair."),
    ([:growth], "It's 2 cm too tight at the waist."),
    ([:no_measurement], "Ana has no waist measurement."),
    ([:other_costume], "It's no longer in the costume."),
    (
      [:repair, :growth, :other_costume],
      "It's 2 cm too tight at the waist. It's no longer in the costume. It's in repair.",
    ),
  ]
  (mishaps, reasons) = each(cases)
  tab = open(pinned_before(mishaps), "/")
  tab.click("Gaps 1")
  expect tab.texts(css(".doubts .headline, .doubts small"))
    == ["Ana wears F-1 in La Negra", reasons]
  expect not tab.is_visible("Everyone has every piece that they need.")

  tab.click("Rack lists")
  tab.set_printing(true)
  expect tab.texts(css(".items li")) == ["F-1 White skirt Check: {reasons}"]
}

test "once a doubtful pin is taken out, the spare is worn and nothing is counted or marked" {
  tab = open(pinned_before([:other_costume]), "/?tab=gaps")
  tab.click("Choose Ana's skirt in La Negra")
  expect tab.texts(css(".verdict"))
    == ["It fits, and nobody else needs it then.", "It's no longer in the costume."]

  tab.click("Unpin F-1")
  expect tab.is_visible("Gaps") and tab.is_visible("Everyone has every piece that they need.")
  expect tab.count(css(".doubts")) == 0
  tab.click("Rack lists")
  expect tab.texts(css(".items li")) == ["F-2 White skirt"]
}
