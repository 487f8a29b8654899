// The form for one dance: its title, its times, and who wears which costume in it.
import icons { Icon }
import unicode
import widgets/toasts
import ../clock
import ../rules/show { Dance, DanceId, Length }
import ../rules/wardrobe { CostumeId, DancerId }
import ../store
import ./editor { Editor, Named, Several }
import ./sorting { by_name }

// The dancers who wear one costume.
data Line { key costume: CostumeId, dancers: List<DancerId> }

fn lines_of(cast: Map<DancerId, CostumeId>) -> List<Line> {
  Set.of(cast.values())
    .map(costume => Line { costume, dancers: cast.keys().filter(id => cast[id] == costume) })
}

// The dance as the register has it, with its cast's order, which `==` would leave out.
fn as_saved(id: DanceId?) -> (Dance, List<DancerId>)? {
  dance = try store.show.dances.first_where(it => it.id == id)
  (dance, dance.cast.keys())
}

// `dance` is none for a new one. `on.saved` is given the dance's id.
pub view DanceForm(dance: Dance?, on.saved: DanceId, on.close) {
  var title: Text = dance?.title else ""
  var length = clock.write(dance?.length else 180)
  var pause = clock.write(dance?.pause else 30)
  var lines = lines_of(dance?.cast else Map())
  var problem: Text? = none

  // Another show may be open by the time that the keeper answers whether to save over a change.
  var opened_in = store.show_id

  fn refuse(message: Str) { @problem = message }

  fn save() {
    name: Text = unicode.trim(@title)
    if name.is_empty() { return refuse("Give the dance a title.") }
    seconds = clock.read(@length) else return refuse("The length wasn't understood. {clock.hint}")
    runs = Length.of(seconds) else return refuse("A dance can't last no time at all.")
    rest = clock.read(@pause) else return refuse("The pause wasn't understood. {clock.hint}")

    var cast = Map<DancerId, CostumeId>()
    for line in @lines {
      for dancer in line.dancers { cast[dancer] = line.costume }
    }

    show_id = copy (@opened_in else return)
    known_id = dance?.id
    saved = store.change(register => {
      id = known_id else DanceId(register.new_id())
      register.change_show(show_id, it => it.put_dance(Dance {
        id,
        title: name,
        length: runs,
        pause: rest,
        cast,
      }))

      id
    })

    on.saved(saved)
  }

  fn delete() {
    gone = copy (dance else return)
    on.close()
    store.change_show(show => show.remove_dance(gone.id))
    toasts.show("{gone.title} was deleted. Undo brings it back.")
  }

  <Editor
    title={if dance is none { "New dance" } else { "Edit dance" }}
    replaces={as_saved(dance?.id)}
    problem={@problem}
    can_delete={dance is not none}
    on.save={save()}
    on.delete={delete()}
    on.close={on.close()}
  >
    <label>"Title" <input autofocus value={edit @title}/></label>
    <div class="fields">
      <label>"Length" <input value={edit @length}/></label>
      <label>"Pause after it" <input value={edit @pause}/></label>
    </div>
    <small class="muted">
      "Times are minutes and seconds. For an intermission, make the pause a long one."
    </small>
    <CastFields lines={edit @lines}/>
  </Editor>
}

view CastFields(edit lines: List<Line>) {
  live dancers =
    by_name(store.register.dancers.map((id, it) => Named { id, name: it.name }), it => it.name)
  live costumes =
    by_name(store.register.costumes.map((id, it) => Named { id, name: it.name }), it => it.name)

  // Someone who is in one line isn't offered for another.
  fn free_for(line: Line) -> List<Named<DancerId>> {
    @dancers.filter(
      it => @lines.all(other => other.costume == line.costume or not other.dancers.has(it.id))
    )
  }

  fn set_dancers(costume: CostumeId, chosen: [DancerId]) {
    if edit @lines.first_where(line => line.costume == costume) is some(line) {
      line.dancers = chosen
    }
  }

  for line in @lines {
    name = store.register.costumes.get(line.costume)?.name else continue
    <div class="field">
      <div class="row">
        <strong>{name}</strong>
        <button
          type="button"
          class="ghost icon small end"
          aria-label="Remove {name}"
          on.click={@lines.retain(other => other.costume != line.costume)}
        >
          <Icon name={icons.x}/>
        </button>
      </div>
      <Several
        label="Dancers in {name}"
        all={free_for(line)}
        chosen={line.dancers}
        on.change={set_dancers(line.costume, value)}
      />
    </div>
  }
  if @costumes.is_empty() {
    <p class="muted">"Add a costume under Costumes, and then you can cast this dance."</p>
  } else {
    <select
      aria-label="Add a costume"
      value=""
      on.change={
        if value.to_int() is some(id) { @lines.push(Line { costume: CostumeId(id), dancers: [] }) }
      }
    >
      <option value="">"Add a costume…"</option>
      for costume in @costumes if @lines.all(line => line.costume != costume.id) {
        <option value="{Int(costume.id)}">{costume.name}</option>
      }
    </select>
  }
}
