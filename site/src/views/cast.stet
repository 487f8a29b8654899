// Who wears what in one dance. Each piece is a button, which opens the picker.
import icons { Icon }
import widgets/menus
import ../rules/racks { Outfit }
import ../rules/show { Dance }
import ../rules/trade { Trade, partners_in }
import ../store
import ./picker
import ./sorting { dancers_by_name }
import ./swatch { Swatch }
import ./words

pub view Cast(dance: Dance, outfits: [Outfit], on.swap: Trade) {
  if outfits.is_empty() { return }
  <p class="legend muted">
    <span>"Choose any piece to pin your own."</span>
    <span><Icon name={icons.history}/>"worn before"</span>
    <span><Icon name={icons.arrow_left_right}/>"handed over"</span>
    <span><Icon name={icons.pin}/>"pinned"</span>
  </p>
  <ul class="cast">
    for outfit in outfits key outfit.dancer {
      <li>
        <div class="who">
          <strong>{store.register.dancers[outfit.dancer].name}</strong>
          <small class="muted">{store.register.costumes[outfit.costume].name}</small>
        </div>
        <div class="pieces">
          for at in outfit.needs key store.report.plan.needs[at].slot.kind {
            <PieceButton at={at}/>
          }
        </div>
        <SwapMenu dance={dance} outfit={outfit} on.swap={on.swap(value)}/>
      </li>
    }
  </ul>
}

view SwapMenu(dance: Dance, outfit: Outfit, on.swap: Trade) {
  live partners = dancers_by_name(store.register, partners_in(dance, outfit.dancer))

  <menus.Menu
    class="ghost small"
    aria-label="{store.register.dancers[outfit.dancer].name}: Swap with…"
  >
    view label() { "Swap with…" }
    for other in @partners key other {
      <menus.MenuItem
        on.click={on.swap(Trade { one: outfit.dancer, other, costume: outfit.costume })}
      >
        {store.register.dancers[other].name}
      </menus.MenuItem>
    }
    if @partners.is_empty() {
      <menus.MenuItem disabled on.click={{}}>
        "Nobody else wears this costume here"
      </menus.MenuItem>
    }
  </menus.Menu>
}

view PieceButton(at: Size) {
  need = store.report.plan.needs[at]
  piece = store.report.piece_at(at)

  <button
    class="piece"
    class.open={piece is none}
    class.pinned={need.pin is not none}
    aria-label="{store.report.dancer_at(at)}'s {words.noun(need.slot.kind)}: {piece?.tag else "none"}"
    on.click={picker.open(need.slot)}
  >
    if piece is some(given) {
      <Swatch dye={given.dye}/>
      <span>"{need.slot.kind.label} " <b>{given.tag}</b></span>
    } else {
      <Icon name={icons.circle_dashed}/>
      <span>"No {words.noun(need.slot.kind)}"</span>
    }
    if store.report.familiar.has(at) { <Icon class="mark familiar" name={icons.history}/> }
    if store.report.handovers.any(it => it.to == at) {
      <Icon class="mark handed" name={icons.arrow_left_right}/>
    }
    if need.pin is not none { <Icon class="pin" name={icons.pin}/> }
  </button>
}
