// The form for a dancer's name, measurements and history.
import unicode
import widgets/toasts
import ../rules/fit { Body, Centimeters, Measure }
import ../rules/register { is_same_name }
import ../rules/wardrobe { Dancer, DancerId }
import ../store
import ./editor { Editor, Named, Several }
import ./sorting { by_name }
import ./words

fn starting_point(id: DancerId?) -> Dancer {
  if id is some(known) and store.register.dancers.get(known) is some(dancer) { return dancer }
  Dancer { name: "" }
}

// `id` is none for a new dancer.
pub view DancerForm(id: DancerId?, on.close) {
  var dancer = starting_point(id)
  var sizes: List<Centimeters?> = Measure.all.map(measure => starting_point(id).body.get(measure))
  var problem: Text? = none
  live pieces = by_name(
    store.register.pieces.map((piece_id, it) => {
      Named { id: piece_id, name: "{it.tag} {words.noun(it.kind)}" }
    }),
    it => it.name,
  )

  fn refuse(message: Str) { @problem = message }

  fn save() {
    name: Text = unicode.trim(@dancer.name)
    if name.is_empty() { return refuse("Give the dancer a name.") }
    if store.register.dancers.any((other, it) => other != id and is_same_name(it.name, name)) {
      return refuse("There's already a dancer called {name}.")
    }

    var body = Body()
    for at, measure in Measure.all {
      if @sizes[at] is some(size) { body[measure] = size }
    }

    (known_id, entered) = (copy id, Dancer { ..@dancer, name, body })
    store.change(it => it.put_dancer(entered, over: known_id))
    on.close()
  }

  fn delete() {
    gone = copy (id else return)
    toasts.show(
      "{starting_point(gone).name} was deleted, and taken out of every show. Undo brings them back."
    )
    store.change(it => it.remove_dancer(gone))
    on.close()
  }

  <Editor
    title={if id is none { "New dancer" } else { "Edit dancer" }}
    replaces={if id is some(known) { store.register.dancers.get(known) } else { none }}
    problem={@problem}
    can_delete={id is not none}
    on.save={save()}
    on.delete={delete()}
    on.close={on.close()}
  >
    <label>"Name" <input autofocus value={edit @dancer.name}/></label>
    <div class="fields">
      for at, measure in Measure.all key measure {
        <label>{measure.label} <input inputmode="numeric" value={edit @sizes[at]}/></label>
      }
    </div>
    <small class="muted">
      "In whole centimeters. A piece is only given if every measurement that it goes by is known."
    </small>
    <div class="field">
      <span>"Has worn before"</span>
      <Several
        label="Has worn before"
        all={@pieces}
        chosen={@dancer.wore}
        on.change={@dancer.set_history(value)}
      />
    </div>
  </Editor>
}
