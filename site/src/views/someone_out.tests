import test_tabs { BrowserTab, css, role, wait }
import ../covering { choose_out, gala, open_dance, open_dialog, preview, put_out, two_dances }
import ../rules/company { Company, with_old_pin }
import ../visit { part, pins, put_saved, saved }

with test_tabs

fn offers(tab: BrowserTab) -> List<Text> { tab.texts(css(".stand-in > div")) }

fn outcomes(tab: BrowserTab) -> List<Text> { tab.texts(css(".outcome")) }

test "anyone who's cast can be out, and their dances are in order and start at nobody" {
  tab = open_dialog(gala())
  expect tab.texts(css("dialog option")) == ["Choose a dancer…", "Ana", "Bea", "Cata"]

  other = put_out(two_dances(15), "Ana")
  expect other.texts(css(".part")) == ["La Negra Jalisco Nobody", "Jarabe Jalisco Nobody"]
}

test "a dance offers those who aren't in it, by their gaps and then their quick changes" {
  expect offers(put_out(gala(), "Ana")) == [
    "Eva No gap or quick change",
    "Cata 1 quick change Cata would have a quick change of 0:30 before La Bamba.",
    "Dora 1 gap Dora would have no skirt in La Negra.",
  ]
}

test "the offers go by the other choices, and then by name" {
  is_hurried = each(true, false)
  tab = put_out(two_dances(if is_hurried { 15 } else { 180 }), "Ana")
  tab.click("Choose Eva")
  open_dance(tab, "Jarabe")
  expect outcomes(tab) == ["Eva", "Nobody"]
  expect offers(tab)
    == if is_hurried {
      ["Eva No gap or quick change", "Cata 1 gap Cata would have no skirt in Jarabe."]
    } else {
      ["Cata No gap or quick change", "Eva No gap or quick change"]
    }
}

test "one press gives a substitute every dance, and each can then be changed" {
  tab = put_out(two_dances(15), "Ana")
  tab.click("All dances to Eva")
  expect outcomes(tab) == ["Eva", "Eva"]
  tab.click("Ana stays")
  expect outcomes(tab) == ["Ana stays", "Eva"]
  tab.click("Nobody")
  expect outcomes(tab) == ["Nobody", "Eva"]
}

test "someone whose old pin would clash can't be chosen, and the pin is named" {
  tab = put_out(with_old_pin(), "Cata")
  expect tab.is_disabled("Choose Eva")
  expect offers(tab) == [
    "Dora No gap or quick change",
    "Eva Can't be chosen. Eva's pin of F-1 in La Negra would apply again, and clash with Bea's F-1 in La Negra. Take out Eva's old pins in La Negra",
  ]
}

fn confirm_cover(tab: BrowserTab, substitute: Str) {
  tab.click("Choose {substitute}")
  preview(tab)
  tab.click("Confirm")
  wait(1s)
}

test "someone who has covered before can step in again, once her old pins are taken out" {
  set_time_limit(120s)
  var company = Company()
  (first, second) = (company.piece("F-1", 64, 72), company.piece("F-2", 64, 72))
  (ana, bea) = (company.dancer("Ana", 66, wore: [first]), company.dancer("Bea", 66, wore: [second]))
  company.titled("La Negra", [ana, bea])
  _ = company.dancer("Eva", 66)

  tab = put_out(company, "Ana")
  confirm_cover(tab, "Eva")
  choose_out(tab, "Eva")
  confirm_cover(tab, "Ana")
  choose_out(tab, "Bea")
  expect tab.is_disabled("Choose Eva") and pins(tab) == ["Ana F-1", "Bea F-2", "Eva F-1"]

  tab.click("Take out Eva's old pins in La Negra")
  wait(1s)
  expect offers(tab) == ["Eva No gap or quick change"] and outcomes(tab) == ["Nobody"]
  tab.click("Choose Eva")
  preview(tab)
  expect part(tab, "Bea's dances") == ["La Negra: Eva, with skirt F-2"]
  tab.click("Confirm")
  expect pins(tab) == ["Ana F-1", "Bea F-2", "Eva F-2"]

  tab.click("Undo")
  expect pins(tab) == ["Ana F-1", "Bea F-2"]
  tab.click("Undo")
  expect pins(tab) == ["Ana F-1", "Bea F-2", "Eva F-1"]
}

test "cancelling the cover leaves the old pins out, and Undo puts them back" {
  tab = put_out(with_old_pin(), "Cata")
  tab.click("Take out Eva's old pins in La Negra")
  tab.click("Cancel")
  expect pins(tab) == ["Bea F-1", "Cata F-2", "Dora F-2"]
  tab.click("Undo")
  expect saved(tab) == with_old_pin().register and tab.is_disabled("Undo")
}

test "old pins are only offered beside someone who's refused" {
  expect put_out(with_old_pin(), "Bea").count(css(".old-pins")) == 0
}

test "a refusal goes when another tab deletes its dance or its dancer" {
  var company = with_old_pin()
  tab = put_out(company, "Cata")
  if each(true, false) {
    company.register.remove_dancer(company.register.dancers.keys()[3])
  } else {
    dance = company.show().dances[0].id
    company.register.shows[company.show_id].remove_dance(dance)
  }

  put_saved(tab, company.register)
  wait(1s)
  expect tab.count(css(".old-pins")) == 0 and tab.browser_messages() == []
}

// Eva has an old pin for F-1 in Jarabe, which Ana wears just before.
fn pinned_in_jarabe() -> Company {
  var company = two_dances(15)
  (eva, skirt) = (company.register.dancers.keys()[0], company.register.pieces.keys()[0])
  company.pin(company.show().dances[1].id, eva, skirt)
  company
}

test "staying in a dance is refused if a substitute's old pin would then clash" {
  tab = put_out(pinned_in_jarabe(), "Ana")
  tab.click("All dances to Eva")
  tab.click("Ana stays")
  expect outcomes(tab) == ["Eva", "Eva"]
  expect tab.texts(css("dialog .alert")) == [
    "That can't be chosen. Eva's pin of F-1 in Jarabe would apply again, and clash with Ana's F-1 in La Negra.",
  ]

  tab.click("Nobody")
  expect outcomes(tab) == ["Nobody", "Eva"] and tab.count(css("dialog .alert")) == 0
}

test "a choice that's refused for an old pin in another dance offers to take that out" {
  tab = put_out(pinned_in_jarabe(), "Ana")
  tab.click("All dances to Eva")
  tab.click("Ana stays")
  tab.click("Take out Eva's old pins in Jarabe")
  expect pins(tab) == [] and tab.count(css("dialog .alert")) == 0

  wait(1s)
  tab.click("Ana stays")
  expect outcomes(tab) == ["Ana stays", "Eva"]
}

test "a pin that's held back is named, and has to be settled first" {
  tab = open_dialog(with_old_pin(pause: 30))
  expect tab.texts(css(".held-back p"))
    == ["Dora's pin of F-2 in Jarabe is held back.", "Settle it first, under Gaps."]
  expect tab.texts(css("dialog button, dialog select")) == ["Cancel"]
}

test "the choices follow another tab's changes, and the dialog closes with its show" {
  var company = gala()
  tab = put_out(company, "Ana")
  tab.click("Choose Eva")

  company.register.remove_dancer(company.register.dancers.keys()[4])
  put_saved(tab, company.register)
  wait(1s)
  expect outcomes(tab) == ["Nobody"] and tab.texts(css(".stand-in strong")) == ["Cata", "Dora"]

  company.register.remove_dancer(company.register.dancers.keys()[0])
  put_saved(tab, company.register)
  expect outcomes(tab) == [] and tab.count(css("dialog")) == 1

  gone = copy company.show_id
  company.start_another_show("Gala")
  company.register.shows.retain((id, _) => id != gone)
  put_saved(tab, company.register)
  expect tab.count(css("dialog")) == 0
}
