import test_tabs { BrowserTab, css, open_blank_tab, wait }
import time
import ../rules/backup
import ../rules/company { Company, today }
import ../rules/fit { Span }
import ../visit { open_gaps, put_saved, saved, saved_text, worn }

with test_tabs

// Each ticket's pieces, sewing and warnings.
fn lines(tab: BrowserTab) -> List<Text> { tab.texts(css(".ticket h3, .stitch, .warnings li")) }

test "a skirt that's too long and too loose is taken up and in, which uses up its allowance" {
  var company = Company()
  (skirt, ana) =
    (company.piece("F-1", 160, 170, allowance: 3, measure: :height), company.dancer("Ana", 66))
  company.register.pieces[skirt].ranges[:waist] = Span { low: 68, high: 74 }
  company.register.dancers[ana].body[:height] = 157
  company.titled("La Negra", [ana])

  tab = open_gaps(company)
  expect tab.texts(css(".gaps small"))
    == ["The closest is F-1. It's 3 cm too long and 2 cm too loose at the waist."]
  expect lines(tab) == [
    "F-1 White skirt",
    "Take the hem up by 3 cm, so that it fits 157–167 cm",
    "Take the waist in by 2 cm, so that it fits 66–72 cm",
  ]

  tab.click("Mark F-1 as done")
  tab.click("Program")
  expect worn(tab) == ["Ana", "F-1"] and saved(tab).pieces[skirt].allowance == 0
}

// Ana is pinned to F-1 in both of Gala's dances, and Bea has no skirt in the show that's open.
fn pinned_in_gala(date: time.Date? = none, waist: Int = 64) -> Company {
  var company = Company()
  (skirt, ana) = (company.piece("F-1", 64, 72, allowance: 4), company.dancer("Ana", waist))
  for _ in 0..2 { company.pin(company.dance([ana]), ana, skirt) }
  company.start_another_show("Gala", date: date)
  company.titled("Jarabe", [company.dancer("Bea", 73)])
  company
}

const f1_for_bea: List<Text> = [
  "F-1 White skirt",
  "Let the waist out by 1 cm, so that it fits 65–73 cm",
]

const spoils_gala: List<Text> = ["F-1 would no longer fit Ana, who's pinned to it in Gala."]

test "a ticket says once whose pin it would spoil in a show that's still to come" {
  date = each(none, some(today), today.plus_days(1))
  expect lines(open_gaps(pinned_in_gala(date: date))) == f1_for_bea + spoils_gala
}

test "a ticket has no warning for a show that's over, or for a pin that's no worse off" {
  company = each(
    pinned_in_gala(date: today.plus_days(-1)),
    pinned_in_gala(waist: 65),
    pinned_in_gala(waist: 63),
  )
  expect lines(open_gaps(company)) == f1_for_bea
}

test "a piece that spoils no pin is preferred, though it takes more sewing" {
  is_over = each(false, true)
  var company = pinned_in_gala(date: if is_over { today.plus_days(-1) } else { none })
  company.piece("F-2", 62, 70, allowance: 4)
  expect lines(open_gaps(company))
    == if is_over {
      f1_for_bea
    } else {
      ["F-2 White skirt", "Let the waist out by 3 cm, so that it fits 65–73 cm"]
    }
}

// The clock starts at 09:00 UTC, which is still the evening before in Honolulu.
test "a show is over once its day has ended where the keeper is" {
  tab = open_blank_tab()
  tab.set_time_zone("Pacific/Honolulu")
  tab.visit("/?tab=gaps")
  put_saved(tab, pinned_in_gala(date: today.plus_days(-1)).register)
  tab.reload()
  wait(1s)
  expect lines(tab) == f1_for_bea + spoils_gala
  wait(62m)
  expect lines(tab) == f1_for_bea
}

// F-1 can only go to Bea once F-2 has been taken in, and so fits Ana too.
fn one_after_another() -> Company {
  var company = Company()
  company.piece("F-1", 64, 74, allowance: 1)
  company.piece("F-2", 66, 70, allowance: 4)
  company.titled("La Negra", [company.dancer("Ana", 64), company.dancer("Bea", 75)], pause: 600)
  company.titled("Jarabe", [company.dancer("Cata", 62)])
  company
}

const f2_taken_in: List<Text> = [
  "F-2 White skirt",
  "Take the waist in by 4 cm, so that it fits 62–66 cm",
]

const f1_let_out: List<Text> = [
  "F-1 White skirt",
  "Let the waist out by 1 cm, so that it fits 65–75 cm",
]

test "a ticket says who'd be left without if it were done early, until those above it are done" {
  tab = open_gaps(one_after_another())
  expect tab.texts(css(".fills li"))
    == ["Fills Cata's skirt in Jarabe", "Fills Bea's skirt in La Negra"]
  expect lines(tab)
    == f2_taken_in
      + f1_let_out
      + ["Done before the tickets above it, this leaves Ana with no skirt in La Negra."]

  tab.click("Mark F-2 as done")
  wait(1s)
  expect lines(tab) == f1_let_out
}

test "a ticket can still be done early, and the list is then worked out afresh" {
  tab = open_gaps(one_after_another())
  tab.click("Mark F-1 as done")
  wait(1s)
  expect tab.texts(css(".gaps .headline"))
    == ["Ana has no skirt in La Negra", "Cata has no skirt in Jarabe"]
  expect tab.texts(css(".ticket h3")) == ["F-2 White skirt"]
}

// A tab that's been asleep may not have heard of another tab's change.
test "a ticket isn't done on the strength of warnings that another tab has made out of date" {
  tab = open_gaps(pinned_in_gala(waist: 65))
  expect lines(tab) == f1_for_bea
  latest = pinned_in_gala(waist: 64).register
  put_saved(tab, latest, is_heard: false)

  tab.click("Mark F-1 as done")
  expect saved_text(tab) == backup.write(latest)
  expect tab.is_visible("The register has changed, so that wasn't marked. Check the new list.")
  wait(1s)
  expect lines(tab) == f1_for_bea + spoils_gala
}
