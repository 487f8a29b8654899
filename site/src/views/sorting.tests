// Names are in a dictionary's order wherever they're listed, whatever their accents and capitals.
import test_tabs { css }
import ../covering { put_out }
import ../rules/company { Company }
import ../visit { ask_to_swap, part }

with test_tabs

const cast_by_name: List<Text> = ["Ángela", "bea", "Ñeca", "Óscar", "Zoe"]

// Úrsula, Iris and Érica are in no dance.
fn la_negra() -> Company {
  var company = Company()
  for number in 1..=5 { company.piece("F-{number}", 64, 72) }
  cast = ["Zoe", "Ángela", "bea", "Ñeca", "Óscar"].map(name => company.dancer(name, 66))
  company.titled("La Negra", cast)
  for name in ["Úrsula", "Iris", "Érica"] { _ = company.dancer(name, 66) }
  company
}

test "the rack cards are in the order of their names" {
  expect visit.open(la_negra(), "/?tab=racks").texts(css(".rack h2")) == cast_by_name
}

test "so are those who could be out, and stand-ins who tie" {
  tab = put_out(la_negra(), "Zoe")
  expect tab.texts(css("dialog option"))[1..] == cast_by_name
  expect tab.texts(css(".stand-in strong")) == ["Érica", "Iris", "Úrsula"]
}

test "so are a preview's cards to print again" {
  tab = visit.open(la_negra(), "/")
  ask_to_swap(tab, "Zoe", "Ángela")
  expect part(tab, "Cards to print again") == ["Ángela", "Zoe"]
}
