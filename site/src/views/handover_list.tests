import test_tabs { css, open_tab }
import ../rules/company { Company }
import ../rules/wardrobe { Costume, Kind, Piece }
import ../visit { open, put_saved }

with test_tabs

test "a handover that's too quick is flagged, and a longer pause mends it" {
  tab = open_tab("/")
  tab.click("Handovers 1")
  expect tab.texts(css(".too-quick strong"))
    == ["RB-2 can't get from Citlali Ruiz to Renata Plascencia in time."]
  expect tab.texts(css(".too-quick p"))
    == ["There's 0:30 between La Bruja and Jarabe Michoacano, and it takes 0:45."]
  expect tab.texts(css(".missed")) == ["Renata"]

  tab.click("Add 0:15 to the pause for RB-2")
  expect tab.count(css(".too-quick")) == 0 and tab.count(css(".missed")) == 0
  expect tab.is_visible("Gaps 2")
  tab.click("Program")
  expect tab.is_visible("3:40, then a 0:45 pause")
}

// La Bamba ends at 17:00 and Jarabe Michoacano begins at 36:10, in a show of 48:45.
test "the cue sheet and the timeline follow a rebozo from Lupita to Itzel" {
  tab = open_tab("/?tab=handovers")
  expect tab.texts(css("tbody tr"))
    .has("RB-1 rebozo Lupita Arámbula La Bamba Itzel Navarro Jarabe Michoacano 19:10 18:25")

  track = tab.bounding_box(css(".heads .track"))
  turn = tab.bounding_box(css(".turn", text: "Itzel"))
  expect ((turn.x - track.x) / track.width * 2925.0 - 2170.0).abs() < 5.0
  expect (turn.width / track.width * 2925.0 - 260.0).abs() < 5.0

  link = tab.bounding_box(css(".lane:last-child .link-line"))
  expect ((link.x - track.x) / track.width * 2925.0 - 1020.0).abs() < 5.0
  expect (link.x + link.width - turn.x).abs() < 2.0
}

test "the changing time can be set, and a slip leaves it as it was" {
  tab = open_tab("/?tab=handovers")
  tab.type("Hats and accessories", "30")
  tab.press("enter")
  expect tab.is_visible("“30” wasn't understood. Write minutes and seconds, as in 3:30.")
  expect tab.value("Hats and accessories") == "0:45"

  tab.type("Hats and accessories", "0:30")
  tab.press("enter")
  expect tab.count(css(".too-quick")) == 0 and tab.value("Clothes") == "3:00"

  // Lupita's dress has the 15 minutes of the intermission to reach Paloma.
  tab.type("Clothes", "15:01")
  tab.press("enter")
  expect tab.is_visible("Add 0:01 to the pause for VV-1")
    and tab.value("Hats and accessories") == "0:30"
}

// Cata only fits the large skirt, which Bea is in because Ana's can't reach her in time.
test "a handover is flagged if it would let one dancer leave her piece for another" {
  var company = Company()
  company.piece("small", 60, 66)
  company.piece("large", 64, 74)
  company.dance([company.dancer("Ana", 62)])
  company.dance([company.dancer("Bea", 66), company.dancer("Cata", 72)])
  tab = open_tab("/?tab=gaps")
  put_saved(tab, company.register)
  expect tab.texts(css(".gaps .headline")) == ["Cata has no skirt in Dance 2"]

  tab.visit("/?tab=handovers")
  expect tab.texts(css(".too-quick strong")) == ["small can't get from Ana to Bea in time."]
  expect tab.texts(css(".too-quick p")) == [
    "There's 0:30 between Dance 1 and Dance 2, and it takes 3:00. That leaves Cata with no skirt.",
  ]

  tab.click("Add 2:30 to the pause for small")
  expect tab.count(css(".too-quick")) == 0 and tab.is_visible("Gaps")
}

// There's one of each piece. Bea is on stage in Veracruz until 0:50 before she needs Ana's Jalisco.
fn bea_in_between() -> Company {
  var company = Company(kinds: [:skirt, :hat])
  jalisco = copy company.costume
  veracruz = company.register.put_costume(Costume { name: "Veracruz", kinds: [:dress] })
  for (tag, kind, costume) in [
    ("F-1", Kind.skirt, jalisco),
    ("H-1", Kind.hat, jalisco),
    ("V-1", Kind.dress, veracruz),
  ] {
    company.register.put_piece(Piece { tag, kind, costumes: [costume] })
  }

  (ana, bea) = (company.dancer("Ana", 66), company.dancer("Bea", 66))
  company.titled("La Negra", [ana], pause: 10)
  company.costume = veracruz
  company.titled("La Bamba", [bea], length: 200, pause: 50)
  company.costume = jalisco
  company.titled("Jarabe", [bea])
  company
}

test "a receiver who's on stage until too late is flagged, and a longer pause mends it" {
  tab = open(bea_in_between(), "/?tab=handovers")
  expect tab.texts(css("tbody tr")) == [
    "F-1 skirt Ana La Negra Bea Jarabe 4:20 2:10 short",
    "H-1 hat Ana La Negra Bea Jarabe 4:20 0:05",
  ]
  expect tab.is_visible("Handovers 1") and tab.is_visible("Gaps")
  expect tab.texts(css(".rush strong, .rush p, .rush button")) == [
    "Bea has only 0:50 off stage before Jarabe.",
    "That's too little to change into F-1.",
    "Add 2:10 to the pause",
  ]

  tab.click(css(".rush button"))
  expect tab.count(css(".rush")) == 0 and tab.is_visible("Handovers")
  expect tab.texts(css("tbody tr"))
    == ["F-1 skirt Ana La Negra Bea Jarabe 6:30 0:00", "H-1 hat Ana La Negra Bea Jarabe 6:30 2:15"]
  tab.click("Program")
  expect tab.is_visible("3:20, then a 3:00 pause")
}

test "an entrance is flagged once, with each piece that lacks time and the largest lack" {
  var company = bea_in_between()
  company.register.shows[company.show_id].changing_time.accessories = 200
  tab = open(company, "/?tab=handovers")
  expect tab.is_visible("Handovers 1")
  expect tab.texts(css(".rush p, .rush button"))
    == ["That's too little to change into F-1 and H-1.", "Add 2:30 to the pause"]
}

test "a dancer is on stage even in a costume that has no pieces" {
  var company = bea_in_between()
  for _, edit costume in company.register.costumes { costume.kinds.retain(it => it != :dress) }
  expect open(company, "/?tab=handovers").texts(css(".rush strong"))
    == ["Bea has only 0:50 off stage before Jarabe."]
}

// Ana's F-1 can't reach Bea for La Negra, but could for Jarabe.
test "a dancer keeps her skirt on, unless she has the time to change into one she wore before" {
  pause = each(15, 179, 180)
  var company = Company()
  hers = company.piece("F-1", 64, 72)
  company.piece("F-2", 68, 76)
  bea = company.dancer("Bea", 70, wore: [hers])
  company.titled("Solo", [company.dancer("Ana", 66)], pause: 15)
  company.titled("La Negra", [bea], length: 200, pause: pause)
  company.titled("Jarabe", [bea])

  tab = open(company, "/?tab=racks")
  expect tab.texts(css("[aria-label=Ana] .items b")) == ["F-1"]
  expect tab.texts(css("[aria-label=Bea] .items b"))
    == ["F-2", if pause == 180 { "F-1" } else { "F-2" }]
  expect tab.count(css(".rushed")) == 0
  tab.click("Handovers")
  expect tab.is_visible("No piece has to change hands in this show.") == (pause < 180)
}
