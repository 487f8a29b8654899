// Reads a register from text that may have been damaged, or edited by hand.
import json
import ./register { Register }
import ./show { Show }

// Far more ids than a keeper could use, and far fewer than would overflow.
const most_ids = 1_000_000_000

pub fn write(register: Register) -> Text { json.encode(register) }

// Whether everyone in a cast is in the register, with their costume, and so is planned for.
spec fn has_whole_casts(register: Register) -> Bool {
  every _, show in register.shows {
    every dance in show.dances {
      every dancer, costume in dance.cast {
        register.dancers.has(dancer) and register.costumes.has(costume)
      }
    }
  }
}

pub fn read(text: Str) -> Register? {
  claim if result is some(found) { has_whole_casts(found) }

  var register = try json.try_decode<Register>(text)
  register.mend()
  if is_loadable(register) { register } else { none }
}

// Takes a change back if `read` would refuse the register after it, since saving that would lose
// everything at the next reload.
pub fn keep_if_loadable(edit register: Register, before: Register) -> Bool {
  claim result == is_loadable(old register)
  claim identical(register, if result { old register } else { before })
  claim if result { has_whole_casts(register) }

  if is_loadable(register) { return true }
  register = before
  false
}

// A new id mustn't land on an old record.
fn is_loadable(register: Register) -> Bool {
  last = register.last_id
  0 <= last <= most_ids
    and register.dancers.all((id, _) => Int(id) <= last)
    and register.costumes.all((id, _) => Int(id) <= last)
    and register.pieces.all((id, _) => Int(id) <= last)
    and register.shows.all((id, show) => Int(id) <= last and is_loadable_show(register, show))
}

fn is_loadable_show(register: Register, show: Show) -> Bool {
  Set.of(show.dances.map(dance => dance.id)).size == show.dances.size
    and show.dances.all(dance => Int(dance.id) <= register.last_id)
    and show.dances.all(dance => dance.cast.all((dancer, costume) => {
      register.dancers.has(dancer) and register.costumes.has(costume)
    }))
    and show.pins.all((slot, id) => register.pieces.get(id)?.kind == slot.kind)
}
