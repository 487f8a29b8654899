// What a cover's preview says, and what confirming it does.
import test_tabs { BrowserTab, css, wait }
import ../covering { gala, open_dance, preview, previewing, put_out, two_dances }
import ../rules/company { Company, with_old_pin }
import ../rules/wardrobe { Kind }
import ../visit { on_cards, part, pins, put_saved, saved }

with test_tabs

fn whole(tab: BrowserTab) -> List<Text> { tab.texts(css(".preview h3, .preview li")) }

test "the preview has the substitute's skirt, its move and the cards, and Cancel changes nothing" {
  tab = previewing(gala(), "Ana", substitute: "Eva")
  expect whole(tab) == [
    "Ana's dances",
    "La Negra: Eva, with skirt F-1",
    "Gaps",
    "No gap would open or be filled.",
    "Pieces to move",
    "F-1 goes from Ana's rack to Eva's rack.",
    "Cards to print again",
    "Eva",
    "Cards to take down",
    "Ana",
  ]
  expect tab.is_visible(
    "Confirming changes the casts, and pins every piece that's then worn in this show."
  )

  tab.click("Back")
  expect tab.texts(css(".outcome")) == ["Eva"]
  preview(tab)
  tab.click("Cancel")
  expect saved(tab) == gala().register and tab.is_disabled("Undo")
}

test "Confirm pins every piece, as a reload shows, and one Undo takes it all back" {
  tab = previewing(gala(), "Ana", substitute: "Eva")
  tab.click("Confirm")
  tab.click("Undo")
  expect saved(tab) == gala().register

  tab.click("Redo")
  tab.reload()
  expect pins(tab) == ["Bea F-2", "Cata V-1", "Eva F-1"] and tab.browser_messages() == []
  tab.visit("/?tab=racks")
  expect on_cards(tab) == ["Bea", "F-2", "Cata", "V-1", "Eva", "F-1"]
}

test "a dancer keeps her skirt, though a swap would dress the substitute" {
  tab = previewing(gala(), "Ana", substitute: "Dora")
  expect part(tab, "Ana's dances") == ["La Negra: Dora, with no skirt"]
  expect part(tab, "Gaps") == ["Dora would have no skirt in La Negra."]
  expect part(tab, "Pieces to move") == ["F-1 goes from Ana's rack to the store."]

  tab.click("Confirm")
  tab.click("Gaps 1")
  expect tab.texts(css(".gaps .headline")) == ["Dora has no skirt in La Negra"]
  expect pins(tab) == ["Bea F-2", "Cata V-1"]
}

test "a quick change that would be added is in the preview" {
  tab = previewing(gala(), "Ana", substitute: "Cata")
  expect part(tab, "Quick changes") == ["Cata would have a quick change of 0:30 before La Bamba."]
}

test "the card of whoever is handed the absent dancer's skirt is printed again" {
  var company = Company()
  company.piece("F-1", 64, 72)
  company.titled("La Negra", [company.dancer("Ana", 66)], pause: 300)
  company.titled("Jarabe", [company.dancer("Bea", 70)])
  _ = company.dancer("Eva", 65)

  is_replaced = each(true, false)
  tab = previewing(company, "Ana", substitute: if is_replaced { "Eva" } else { none })
  (to_print, moves) = (part(tab, "Cards to print again"), part(tab, "Pieces to move"))
  tab.click("Confirm")
  if is_replaced {
    expect to_print == ["Bea", "Eva"]
      and tab.texts(css("[aria-label=Bea] .pass")) == ["Get it from Eva"]
  } else {
    expect to_print == ["Bea"] and moves == ["F-1 goes from Ana's rack to Bea's rack."]
    expect saved(tab).shows.value_at(0).dances.map(it => it.title) == ["La Negra", "Jarabe"]
  }
}

test "a substitute who takes both dances wears the one skirt in both" {
  tab = put_out(two_dances(15), "Ana")
  tab.click("All dances to Eva")
  preview(tab)
  expect part(tab, "Ana's dances")
    == ["La Negra: Eva, with skirt F-1", "Jarabe: Eva, with skirt F-1"]
}

test "a dancer who stays in one dance keeps her skirt, and the late handover is in the preview" {
  tab = put_out(two_dances(15), "Ana")
  tab.click("Ana stays")
  open_dance(tab, "Jarabe")
  tab.click("Choose Cata")
  preview(tab)
  expect whole(tab) == [
    "Ana's dances",
    "La Negra: Ana stays",
    "Jarabe: Cata, with no skirt",
    "Gaps",
    "Cata would have no skirt in Jarabe.",
    "Handovers",
    "F-1 can't get from Ana to Cata in time. There's 0:15 between La Negra and Jarabe, and it takes 3:00.",
    "Pieces to move",
    "Every piece starts where it does now.",
    "Cards to print again",
    "Ana",
    "Cata",
  ]

  tab.click("Confirm")
  expect pins(tab) == ["Ana F-1"]
}

test "a substitute gets the absent dancer's set ahead of her own, if all of it fits" {
  kinds: List<Kind> = [:blouse, :skirt]
  var company = Company(kinds: kinds, matched: kinds)
  rb = company.piece("RB", 84, 92, kind: :blouse, set: "Rosa", measure: :chest)
  rf = company.piece("RF", 64, 72, set: "Rosa")
  ab = company.piece("AB", 84, 92, kind: :blouse, set: "Azul", measure: :chest)
  af = company.piece("AF", 64, 76, set: "Azul")
  (ana, waist) = (company.dancer("Ana", 66, chest: 86), each(70, 74))
  _ = company.dancer("Eva", waist, wore: [ab, af], chest: 88)
  dance = company.titled("La Negra", [ana])
  for piece in [rb, rf] { company.pin(dance, ana, piece) }

  tab = previewing(company, "Ana", substitute: "Eva")
  moves = part(tab, "Pieces to move")
  tab.click("Confirm")
  if waist == 70 {
    expect pins(tab) == ["Ana RB", "Ana RF", "Eva RB", "Eva RF"]
  } else {
    expect pins(tab) == ["Ana RB", "Ana RF", "Eva AB", "Eva AF"]
    expect moves == [
      "RB goes from Ana's rack to the store.",
      "RF goes from Ana's rack to the store.",
      "AB goes from the store to Eva's rack.",
      "AF goes from the store to Eva's rack.",
    ]
  }
}

test "a gap that someone already had is only filled by what the substitutes leave" {
  var company = Company()
  (skirt, ana) = (company.piece("F-1", 64, 72), company.dancer("Ana", 66))
  company.pin(
    company.titled("La Negra", [ana, company.dancer("Bea", 70, wore: [skirt])]),
    ana,
    skirt,
  )
  _ = company.dancer("Eva", 65)

  is_replaced = each(true, false)
  tab = previewing(company, "Ana", substitute: if is_replaced { "Eva" } else { none })
  (gaps, to_print) = (part(tab, "Gaps"), part(tab, "Cards to print again"))
  tab.click("Confirm")
  if is_replaced {
    expect gaps == ["No gap would open or be filled."] and to_print == ["Eva"]
    expect pins(tab) == ["Ana F-1", "Eva F-1"]
  } else {
    expect gaps == ["Bea's gap in La Negra would be filled by F-1."] and to_print == ["Bea"]
    expect pins(tab) == ["Ana F-1", "Bea F-1"]
  }
}

test "a substitute's old pin applies again, and is listed if it's doubtful" {
  var company = with_old_pin()
  has_grown = each(false, true)
  if has_grown { company.register.dancers.value_at(3).body[:waist] = 74 }

  tab = previewing(company, "Bea", substitute: "Eva")
  expect part(tab, "Bea's dances") == ["La Negra: Eva, with skirt F-1"]
  expect part(tab, "Pinned, but check")
    == if has_grown {
      ["Eva would wear F-1 in La Negra. It's 2 cm too tight at the waist."]
    } else {
      []
    }
}

// Eva and Flor are in La Bamba until 0:30 before Jarabe, and Gloria has no skirt there as it is.
test "the preview has the Handovers notices that are added, and not those that were there" {
  var company = Company()
  skirts = List.filled_by(4, number => company.piece("F-{number + 1}", 64, 72))
  dancers = ["Ana", "Bea", "Cata", "Eva", "Flor", "Gloria"].map(name => company.dancer(name, 66))
  [ana, bea, cata, eva, flor, gloria] = dancers else panic("there are six")
  lines = [("La Negra", [bea, cata], 0), ("La Bamba", [eva, flor], 2), ("Jarabe", [ana, flor], 0)]
  for (title, cast, first) in lines {
    dance =
      company.titled(title, if title == "Jarabe" { cast + [gloria] } else { cast }, length: 200)
    for at, dancer in cast { company.pin(dance, dancer, skirts[first + at]) }
  }

  company.pin(company.show().dances[2].id, eva, skirts[0])
  tab = previewing(company, "Ana", substitute: "Eva")
  expect part(tab, "Handovers")
    == ["Eva has only 0:30 off stage before Jarabe. That's too little to change into F-1."]

  tab.click("Confirm")
  tab.click("Handovers 3")
  expect tab.texts(css(".too-quick strong, .rush strong")) == [
    "F-3 can't get from Eva to Gloria in time.",
    "Eva has only 0:30 off stage before Jarabe.",
    "Flor has only 0:30 off stage before Jarabe.",
  ]
}

test "nothing is confirmed after another tab's change, until a new preview has been seen" {
  var company = gala()
  tab = previewing(company, "Ana", substitute: "Eva")
  company.register.pieces.value_at(0).is_in_repair = true

  // The page may not hear of the change until it tries to save.
  is_heard = each(true, false)
  put_saved(tab, company.register, is_heard: is_heard)
  if not is_heard { tab.click("Confirm") }
  expect saved(tab) == company.register and not tab.is_visible("Confirm")
  expect tab.is_visible("The register has changed since this preview, so it can't be confirmed.")

  wait(1s)
  tab.click("Preview again")
  wait(1s)
  expect part(tab, "Ana's dances") == ["La Negra: Eva, with no skirt"]
  tab.click("Confirm")
  expect pins(tab) == ["Bea F-2", "Cata V-1"]
}

test "a choice that another tab has made to clash gets no new preview" {
  var company = gala()
  tab = previewing(company, "Ana", substitute: "Eva")
  company.costume = company.register.costumes.keys()[0]
  (eva, skirt) = (company.register.dancers.keys()[4], company.register.pieces.keys()[1])
  company.pin(company.show().dances[0].id, eva, skirt)
  put_saved(tab, company.register)

  tab.click("Preview again")
  wait(1s)
  expect tab.is_disabled("Preview")
    and tab.texts(css("dialog .alert"))
      == ["Eva's pin of F-2 in La Negra would apply again, and clash with Bea's F-2 in La Negra."]

  tab.click("Choose Cata")
  expect tab.is_enabled("Preview") and tab.count(css("dialog .alert")) == 0
}
