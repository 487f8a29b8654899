// The form for what a costume is made up of.
import unicode
import widgets/toasts
import ../rules/register { is_same_name }
import ../rules/wardrobe { Costume, CostumeId, Kind }
import ../store
import ./editor { Editor }

// `id` is none for a new costume.
pub view CostumeForm(id: CostumeId?, start: Costume, on.close) {
  var costume = copy start
  var problem: Text? = none

  // A kind that's unticked above can't be left matching out of sight.
  live matched = @costume.layers().filter(kind => @costume.matched.has(kind))

  fn refuse(message: Str) { @problem = message }

  fn save() {
    name: Text = unicode.trim(@costume.name)
    if name.is_empty() { return refuse("Give the costume a name.") }
    if store.register.costumes.any((other, it) => other != id and is_same_name(it.name, name)) {
      return refuse("There's already a costume called {name}.")
    }

    if @costume.kinds.is_empty() { return refuse("Tick at least one piece.") }
    if @matched.size == 1 and not @costume.is_uniform {
      return refuse("One piece has nothing to match. Tick another, or have the whole line match.")
    }

    (known_id, entered) = (copy id, Costume { ..@costume, name, matched: @matched })
    store.change(it => it.put_costume(entered, over: known_id))
    on.close()
  }

  fn delete() {
    gone = copy (id else return)
    toasts.show(
      "{start.name} was deleted, and its dancers were taken out of their dances. Undo brings it back."
    )
    store.change(it => it.remove_costume(gone))
    on.close()
  }

  <Editor
    title={if id is none { "New costume" } else { "Edit costume" }}
    replaces={if id is some(known) { store.register.costumes.get(known) } else { none }}
    problem={@problem}
    can_delete={id is not none}
    on.save={save()}
    on.delete={delete()}
    on.close={on.close()}
  >
    <label>
      "Name" <input autofocus placeholder="Nuevo León polka" value={edit @costume.name}/>
    </label>
    <Ticks id="kinds" legend="Each dancer wears" all={Kind.all} ticked={edit @costume.kinds}/>
    if not @costume.kinds.is_empty() {
      <Ticks
        id="matched"
        legend="These must come from one set"
        all={@costume.layers()}
        ticked={edit @costume.matched}
      />
    }
    if not @matched.is_empty() {
      <label>
        <input type="checkbox" role="switch" checked={edit @costume.is_uniform}/>
        "The whole line wears the same set"
      </label>
    }
  </Editor>
}

view Ticks(legend: Str, all: [Kind], edit ticked: List<Kind>, ...fieldset) {
  fn tick(kind: Kind, is_ticked: Bool) {
    @ticked.retain(other => other != kind)
    if is_ticked { @ticked.push(kind) }
  }

  <fieldset ...>
    <legend>{legend}</legend>
    <div class="ticks">
      for kind in all key kind {
        <label>
          <input
            type="checkbox"
            value={kind.name}
            checked={@ticked.has(kind)}
            on.change={tick(kind, checked)}
          />
          {kind.label}
        </label>
      }
    </div>
  </fieldset>
}
