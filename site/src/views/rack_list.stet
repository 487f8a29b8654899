// A card for each dancer's rack, to print and hang backstage.
import icons { Icon }
import locale
import ../clock
import ../rules/racks { Entrance, Rack }
import ../store
import ./figure { Figure }
import ./stage
import ./swatch { Swatch }
import ./words

fn all_racks() -> List<Rack> {
  var ids = store.register.dancers.keys()
  locale.sort_by(edit ids, id => store.register.dancers[id].name)
  ids.filter_map(id => store.report.rack_for(id))
}

pub view Racks() {
  live all = all_racks()

  if @all.is_empty() {
    <p class="empty">"Put some dancers in the program, and each will get a rack list."</p>
    return
  }
  <div class="row screen-only">
    <p class="muted">"What to hang on each rack before the curtain, and what to do with it."</p>
    <button class="end" on.click={Window.print()}><Icon name={icons.printer}/>"Print"</button>
  </div>
  <div class="racks">
    for rack in @all { <RackCard rack={rack}/> }
  </div>
}

view RackCard(rack: Rack) {
  name = store.register.dancers[rack.dancer].name

  <div class="card rack" role="group" aria-label={name}>
    <h2>{name}</h2>
    <ul class="rail" aria-label="On the rack at the start">
      for id in rack.hangers key id {
        <li><Swatch dye={store.register.pieces[id].dye}/>{store.register.pieces[id].tag}</li>
      }
    </ul>
    if rack.hangers.is_empty() { <p class="muted">"Nothing starts on this rack."</p> }
    for entrance in rack.entrances key entrance.outfit.position {
      <EntranceNotes entrance={entrance}/>
    }
  </div>
}

view EntranceNotes(entrance: Entrance) {
  position = entrance.outfit.position

  <div class="entrance">
    <div class="portrait"><Figure layers={stage.layers_of(entrance.outfit)}/></div>
    <div>
      <h3>
        <span class="muted">{clock.write(store.show.start_of(position))}</span>
        " {store.show.dances[position].title}"
      </h3>
      if entrance.change is some(change) and change.is_rushed() {
        <p class="warning rushed">"Quick change: only {clock.write(change.seconds)}"</p>
      }
      <ul class="items">
        for at in entrance.outfit.needs key at { <Item at={at}/> }
      </ul>
    </div>
  </div>
}

view Item(at: Size) {
  flaws = store.report.flaws_at(at)

  <li>
    if store.report.piece_at(at) is some(piece) {
      <b>{piece.tag}</b>" {words.look_of(piece)}"
      if not flaws.is_empty() {
        <strong class="danger flaws">"Check: {words.explain(at, flaws)}"</strong>
      }
    } else {
      <strong class="danger">"No {words.kind_at(at)}"</strong>
    }
    for handover in store.report.handovers key handover.to {
      if handover.to == at {
        <span class="pass">"Get it from {words.dancer_at(handover.from)}"</span>
      } else if handover.from == at {
        <span class="pass">
          "Then give it to {words.dancer_at(handover.to)} for {words.dance_at(handover.to)}"
        </span>
      }
    }
  </li>
}
