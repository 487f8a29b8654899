// The order in which names are listed, which is the keeper's language's. Names that tie stay in
// the order that they're given in.
import locale
import ../rules/register { Register }
import ../rules/wardrobe { DancerId }

pub fn by_name<T: Copy + Owned>(take items: List<T>, name_of: fn(T) -> Text) -> List<T> {
  locale.sort_by(edit items, name_of)
  items
}

pub fn dancers_by_name(register: Register, take ids: List<DancerId>) -> List<DancerId> {
  by_name(ids, id => register.dancers[id].name)
}
