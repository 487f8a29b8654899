// Choosing a show, starting one, and the things that are done to a show as a whole.
import icons { Icon }
import time
import unicode
import widgets/menus
import widgets/toasts
import ../rules/keeping
import ../rules/preview { Rehanging }
import ../rules/show { Show, ShowId }
import ../store
import ./editor { Editor }
import ./someone_out { SomeoneOut }

// The id is none for a new show, which may start as a copy of another.
data Editing { id: ShowId?, show: Show }

pub view ShowMenus(on.covered: Rehanging) {
  var editing: Editing? = none
  var covering: ShowId? = none

  <div class="row screen-only">
    <menus.Menu>
      view label() { "Shows" <Icon name={icons.chevron_down}/> }
      for id, listed in store.register.shows key id {
        <menus.RadioItem checked={id == store.show_id} on.click={store.open_show(id)}>
          {listed.name}
        </menus.RadioItem>
      }
      <hr/>
      <menus.MenuItem on.click={@editing = Editing { id: none, show: Show { name: "" } }}>
        "New show"
      </menus.MenuItem>
      <menus.MenuItem
        on.click={@editing = Editing {
          id: none,
          show: Show { ..store.show, name: "{store.show.name}, again", date: none },
        }}
      >
        "New show from this one"
      </menus.MenuItem>
    </menus.Menu>
    // The key closes this if another show takes its show's place.
    <menus.Menu key={store.show_id}>
      view label() { "This show" <Icon name={icons.chevron_down}/> }
      <menus.MenuItem on.click={@editing = Editing { id: store.show_id, show: store.show }}>
        "Rename or delete"
      </menus.MenuItem>
      <menus.MenuItem on.click={@covering = store.show_id}>"Someone is out"</menus.MenuItem>
      <menus.MenuItem on.click={pin_all()}>"Pin every piece"</menus.MenuItem>
      <menus.MenuItem disabled={store.show.pins.is_empty()} on.click={unpin_all()}>
        "Take out every pin"
      </menus.MenuItem>
      <menus.MenuItem on.click={record_as_worn()}>"Record as worn"</menus.MenuItem>
    </menus.Menu>
  </div>
  if @editing is some(editing) {
    <ShowForm key={editing.id} id={editing.id} start={editing.show} on.close={@editing = none}/>
  }

  // This closes if another tab deletes its show.
  if @covering is some(id) and store.show_id == id {
    <SomeoneOut
      show_id={id}
      on.close={@covering = none}
      on.covered={
        @covering = none
        on.covered(value)
      }
    />
  }
}

fn pin_all() {
  plan = copy store.report.plan
  store.change_show(it => keeping.pin_all(edit it, plan))
  toasts.show("Every piece is pinned, so later changes won't move it.", kind: :success)
}

fn unpin_all() {
  store.change_show(it => it.pins.clear())
  toasts.show("The pins are out. Undo puts them back.")
}

fn record_as_worn() {
  (id, seen) = (copy (store.show_id else return), copy store.report)
  if not store.change(it => keeping.record_as_worn(edit it, id, seen)) {
    toasts.show("The register has changed, so that wasn't recorded. Check the plan.", kind: :error)
    return
  }

  toasts.show(
    "Recorded, and every piece is pinned. Next time, each dancer gets these pieces first. Undo takes it all back.",
    kind: :success,
  )
}

// Stands in for the plan while there's no show.
pub view FirstSteps() {
  var is_adding = false

  <h1>"Dress your first show"</h1>
  <ol class="steps">
    <li><a href="/dancers">"Measure your dancers."</a></li>
    <li><a href="/costumes">"Say what each costume is made up of."</a></li>
    <li><a href="/pieces">"Tag the pieces, with the sizes that they adjust to."</a></li>
    <li>"Start a show and list its dances. The pieces are then handed out for you."</li>
  </ol>
  <button class="primary" on.click={@is_adding = true}><Icon name={icons.plus}/>"New show"</button>
  if @is_adding {
    <ShowForm key={0} id={none} start={Show { name: "" }} on.close={@is_adding = false}/>
  }
}

// The parts of a show that its form saves.
fn heading_of(id: ShowId?) -> (Text, time.Date?)? {
  show = try store.register.shows.get(try id)
  (show.name, show.date)
}

view ShowForm(id: ShowId?, start: Show, on.close) {
  var name = copy start.name
  var date = copy start.date
  var problem: Text? = none

  fn save() {
    entered: Text = unicode.trim(@name)
    if entered.is_empty() {
      @problem = "Give the show a name."
      return
    }

    (known_id, day, fresh) = (copy id, copy @date, copy start)
    store.open_show(store.change(it => {
      // Another tab may have changed the program while this form was open.
      latest = known_id.map(known => it.shows.get(known) else fresh) else fresh
      it.put_show(Show { ..latest, name: entered, date: day }, over: known_id)
    }))

    on.close()
  }

  fn delete() {
    gone = copy (id else return)
    toasts.show("{start.name} was deleted. Undo brings it back.")
    on.close()
    store.change(it => it.shows.retain((other, _) => other != gone))
  }

  <Editor
    title={if id is none { "New show" } else { "Edit show" }}
    replaces={heading_of(id)}
    problem={@problem}
    can_delete={id is not none}
    on.save={save()}
    on.delete={delete()}
    on.close={on.close()}
  >
    <label>"Name" <input autofocus value={edit @name}/></label>
    <label>"Date" <input type="date" value={edit @date}/></label>
  </Editor>
}
