// The register as it's saved in this browser, and the plan for the show that's open.
import storage
import extra/undo { History }
import widgets/toasts
import ./rules/backup
import ./rules/register as registers { Register }
import ./rules/report as reports
import ./rules/show as shows { Show, ShowId }
import ./sample

var history = History<Register>.new(max_steps: 100)

// Undoing past another tab's change would erase it.
live saved = storage.slot(
  "wardrobe",
  sample.company(),
  from_text: backup.read,
  area: :unsent,
  shows_notice: false,
  on.outside_change: @history.clear(),
)

pub live register: Register = @saved.value
pub live is_untouched = @saved.found is none and not @saved.is_unreadable
pub live is_unreadable = @saved.is_unreadable
pub live has_save_failed = @saved.has_failed
pub live can_undo = @history.can_undo()
pub live can_redo = @history.can_redo()

// Each tab has its own open show, so that one can't be swapped under a form in another.
live opened = storage.slot("open show", 0, area: :session)

// While no show has been chosen, or that one has gone, the newest stands in. It goes on doing so
// when another tab adds a newer one.
var last_shown: ShowId? = none

task remember_show {
  restart on @show_id

  @last_shown = @show_id
}

// This is none while the register has no shows.
pub live show_id: ShowId? = if @register.shows.has(ShowId(@opened.value)) {
  ShowId(@opened.value)
} else if @last_shown is some(id) and @register.shows.has(id) {
  id
} else {
  @register.shows.keys().last()
}

pub live show: Show = if @show_id is some(id) { @register.shows[id] } else { Show { name: "" } }
pub live report = reports.report_on(@register, @show)

pub fn open_show(id: ShowId) { @opened.set(Int(id)) }

// Saves a change, as one step that can be undone, and returns what `make_change` did. One that
// would leave the register unreadable isn't made.
pub fn change<R: Owned>(make_change: pure fn(edit Register) -> R) -> ignorable R {
  (before, answer, is_kept) = @saved.change(it => {
    earlier = copy it
    made = make_change(edit it)
    it.mend()
    was_loadable = backup.keep_if_loadable(edit it, earlier)
    (earlier, made, was_loadable)
  })

  if not is_kept {
    toasts.show("That wasn't saved, because it would have damaged the register.", kind: :error)
  }

  if not before.is_same_as(@saved.value) { @history.record(before) }
  answer
}

pub fn change_show(make_change: pure fn(edit Show)) {
  id = copy (@show_id else return)
  change(it => it.change_show(id, make_change))
}

// A tab that's been asleep may not have heard of another tab's change.
pub fn catch_up() { @saved.read_again() }

pub fn undo() {
  catch_up()
  var value = copy @register
  if @history.undo(edit value) { go_to(value) }
}

pub fn redo() {
  catch_up()
  var value = copy @register
  if @history.redo(edit value) { go_to(value) }
}

// An id that was undone isn't given out again, since a tab may still have that record open.
fn go_to(version: Register) {
  @saved.set(Register { ..version, last_id: max(version.last_id, @register.last_id) })
}
