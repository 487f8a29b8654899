// A show as it would be once two dancers have swapped outfits, beside the show as it is.
import ./dressing
import ./needs { needs_of }
import ./pinning { changes_one_show, pinned_down }
import ./register { Register }
import ./report { Report }
import ./show { ShowId }
import ./trade { Trade, refusal_for, traded }

// `after` is the very report that the page will show, so a preview can't differ from what follows.
pub type Swap { pub readonly trade: Trade, pub readonly before: Report, pub readonly after: Report }

// This fails with the Refusal, if there is one.
pub fn swap_for(before: Report, show_id: ShowId, trade: Trade) -> Swap {
  require before.register.shows.get(show_id) == before.show
  claim fails == (refusal_for(before, trade) is not none)
  claim if succeeds { identical(result.before, before) and result.trade == trade }

  // No dancer, costume, piece or other show changes.
  claim if succeeds { changes_one_show(before.register, show_id, result.after) }

  if refusal_for(before, trade) is some(refusal) { fail refusal }

  (register, show) = (before.register, traded(before, trade))
  wanted = needs_of(register, show)
  proposal = dressing.around_pins(register, wanted, it => trade.takes_in(register, show, it.slot))
  Swap { trade, before, after: pinned_down(register, show_id, show, wanted, proposal) }
}

// Makes the change, and returns whether it did.
pub fn Swap.confirm(self, edit register: Register) -> Bool {
  // All of it is saved or none is, and only over the register that it was worked out for.
  claim result == (old register == @before.register)
  claim identical(register, if result { @after.register } else { old register })

  if register != @before.register { return false }
  register = @after.register
  true
}
