// A card for each dancer's rack, to print and hang backstage.
import icons { Icon }
import locale
import ../clock
import ../rules/cards { Appearance, Card, Item }
import ../store
import ./figure { Figure, Layer }
import ./swatch { Swatch }
import ./words

fn all_cards() -> List<Card> {
  var all = cards.cards_in(store.report)
  locale.sort_by(edit all, card => card.name)
  all
}

pub view Racks() {
  live all = all_cards()

  if @all.is_empty() {
    <p class="empty">"Put some dancers in the program, and each will get a rack list."</p>
    return
  }
  <div class="row screen-only">
    <p class="muted">"What to hang on each rack before the curtain, and what to do with it."</p>
    <button class="end" on.click={Window.print()}><Icon name={icons.printer}/>"Print"</button>
  </div>
  <div class="racks">
    for card in @all { <RackCard card={card}/> }
  </div>
}

// This draws nothing but its Card, which is how the page knows when one has to be printed again.
view RackCard(card: Card) {
  <div class="card rack" role="group" aria-label={card.name}>
    <h2>{card.name}</h2>
    <p class="muted occasion">
      {card.show}
      if card.date is some(day) { " · {locale.date(day)}" }
    </p>
    <ul class="rail" aria-label="On the rack at the start">
      for at, label in card.hangers key at { <li><Swatch dye={label.dye}/>{label.tag}</li> }
    </ul>
    if card.hangers.is_empty() { <p class="muted">"Nothing starts on this rack."</p> }
    for appearance in card.appearances { <Notes name={card.name} appearance={appearance}/> }
  </div>
}

view Notes(name: Str, appearance: Appearance) {
  layers = appearance.items.map(item => Layer { kind: item.kind, dye: item.label?.dye })

  <div class="entrance">
    <div class="portrait"><Figure layers={layers}/></div>
    <div>
      <h3><span class="muted">{clock.write(appearance.start)}</span>" {appearance.title}"</h3>
      if appearance.quick_change is some(seconds) {
        <p class="warning rushed">"Quick change: only {clock.write(seconds)}"</p>
      }
      <ul class="items">
        for item in appearance.items { <ItemNotes name={name} item={item}/> }
      </ul>
    </div>
  </div>
}

view ItemNotes(name: Str, item: Item) {
  <li>
    if item.label is some(label) {
      <b>{label.tag}</b>" {words.look(label.dye, label.kind)}"
      if not item.flaws.is_empty() {
        <strong class="danger flaws">"Check: {words.explain_for(name, item.flaws)}"</strong>
      }
    } else {
      <strong class="danger">"No {words.noun(item.kind)}"</strong>
    }
    if item.giver is some(giver) { <span class="pass">"Get it from {giver}"</span> }
    if item.receiver is some(next) {
      <span class="pass">"Then give it to {next.name} for {next.title}"</span>
    }
  </li>
}
