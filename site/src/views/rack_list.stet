// A card for each dancer's rack, to print and hang backstage.
import icons { Icon }
import locale
import ../clock
import ../rules/cards { Appearance, Card, Item }
import ../rules/preview { Rehanging }
import ../store
import ./figure { Figure, Layer }
import ./revision_words
import ./sorting { by_name }
import ./swatch { Swatch }
import ./words

// What the latest cover or swap left to do, until the keeper asks for all the cards.
var rehanging: Rehanging? = none

pub fn show_only(changes: Rehanging) { @rehanging = changes }

pub view Racks() {
  live all = cards.cards_in(store.report)

  // After an Undo, or any other change to a card, that list would leave some out.
  if @rehanging is some(changes) and changes.cards == @all {
    <Changes changes={changes}/>
    return
  }
  if @all.is_empty() {
    <p class="empty">"Put some dancers in the program, and each will get a rack list."</p>
    return
  }
  <div class="row screen-only">
    <p class="muted">"What to hang on each rack before the curtain, and what to do with it."</p>
    <button class="end" on.click={Window.print()}><Icon name={icons.printer}/>"Print"</button>
  </div>
  <Cards shown={@all}/>
}

view Changes(changes: Rehanging) {
  <div class="row screen-only">
    <p class="muted">"Just what has changed. Every other card reads as before."</p>
    <button class="ghost end" on.click={@rehanging = none}>"Show all cards"</button>
    <button on.click={Window.print()}><Icon name={icons.printer}/>"Print"</button>
  </div>
  <div class="card moves">
    <h2>"Pieces to move"</h2>
    <ul>
      for move in changes.moves {
        <li>{revision_words.move_text(changes.register, move)}</li>
      }
      if changes.moves.is_empty() { <li class="muted">"Every piece starts where it did."</li> }
    </ul>
    for card in changes.to_take_down { <p>"Take down {card.name}'s card."</p> }
    if changes.to_print.is_empty() { <p>"No card has to be printed again."</p> }
  </div>
  <Cards shown={changes.to_print}/>
}

view Cards(shown: [Card]) {
  <div class="racks">
    for card in by_name(shown, it => it.name) { <RackCard card={card}/> }
  </div>
}

// This draws nothing but its Card, which is how the page knows when one has to be printed again.
view RackCard(card: Card) {
  <div class="card rack" role="group" aria-label={card.name}>
    <div class="heading">
      <h2>{card.name}</h2>
      <p class="muted occasion">
        {card.show}
        if card.date is some(day) { " · {locale.date(day)}" }
      </p>
    </div>
    <ul class="rail" aria-label="On the rack at the start">
      for at, label in card.hangers key at { <li><Swatch dye={label.dye}/>{label.tag}</li> }
    </ul>
    if card.hangers.is_empty() { <p class="muted">"Nothing starts on this rack."</p> }
    for appearance in card.appearances { <Notes name={card.name} appearance={appearance}/> }
  </div>
}

view Notes(name: Str, appearance: Appearance) {
  layers = appearance.items.map(item => Layer { kind: item.kind, dye: item.label?.dye })

  <div class="entrance">
    <div class="portrait"><Figure layers={layers}/></div>
    <div>
      <h3><span class="muted">{clock.write(appearance.start)}</span>" {appearance.title}"</h3>
      if appearance.quick_change is some(seconds) {
        <p class="warning rushed">"Quick change: only {clock.write(seconds)}"</p>
      }
      <ul class="items">
        for item in appearance.items { <ItemNotes name={name} item={item}/> }
      </ul>
    </div>
  </div>
}

view ItemNotes(name: Str, item: Item) {
  <li>
    if item.label is some(label) {
      <b>{label.tag}</b>" {words.look(label.dye, label.kind)}"
      if not item.flaws.is_empty() {
        <strong class="danger flaws">"Check: {words.explain_flaws(name, item.flaws)}"</strong>
      }
    } else {
      <strong class="danger">"No {words.noun(item.kind)}"</strong>
    }
    if item.giver is some(giver) { <span class="pass">"Get it from {giver}"</span> }
    if item.receiver is some(next) {
      <span class="pass">"Then give it to {next.name} for {next.title}"</span>
    }
  </li>
}
