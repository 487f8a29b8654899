// The parts that every form for a record shares.
import icons { Icon }
import router
import text_search
import widgets/combobox
import widgets/dialog
import ../store

// A click outside doesn't close this, so a half-filled form isn't lost by accident. `replaces` is
// what Save would replace, as the register has it now.
pub view Editor<T: Equal + Copy + Owned>(
  title: Str,
  replaces: T?,
  problem: Text?,
  can_delete: Bool,
  on.save,
  on.delete,
  on.close,
  children: view(),
) {
  var last_seen = copy replaces

  task keep_form {
    await router.ask_before_leaving("Leave without saving this form?")
  }

  fn save() {
    latest = copy replaces
    if latest != @last_seen and not await may_save_over() { return }
    @last_seen = latest
    await on.save()
  }

  <dialog.AlertDialog class="roomy" aria-label={title} on.close={on.close()}>
    <h2>{title}</h2>
    <form on.submit={await save()}>
      children()
      if problem is some(message) { <p class="alert danger" role="alert">{message}</p> }
      <footer>
        if can_delete {
          <button type="button" class="ghost danger delete" on.click={on.delete()}>
            <Icon name={icons.trash_2}/>"Delete"
          </button>
        }
        <button type="button" on.click={on.close()}>"Cancel"</button>
        // This comes before the form is submitted, even by Enter, so `replaces` is then up to date.
        <button class="primary" on.click={store.catch_up()}>"Save"</button>
      </footer>
    </form>
  </dialog.AlertDialog>
}

fn may_save_over() -> Bool {
  await dialog.confirm(
    "Save over the other change?",
    detail: "This was changed or deleted in another tab while the form was open. Saving puts it back as you have it here.",
    accept: "Save mine",
    decline: "Go back",
    is_destructive: true,
  )
}

pub data Named<K> { key id: K, name: Text }

// Picks several records by typing their names.
pub view Several<K: Equal + Copy + Owned>(
  label: Str,
  all: [Named<K>],
  chosen: [K],
  on.change: List<K>,
) {
  var typed = ""
  live options =
    List.filled_by(all.size, at => combobox.Option { value: "{at}", label: all[at].name })

  <combobox.MultiSelect
    aria-label={label}
    placeholder="Type to add"
    chosen={chosen.filter_map(id => @options[try all.find_where(it => it.id == id)])}
    options={@options.filter(option => text_search.contains(option.label, @typed))}
    on.search={@typed = value}
    on.change={on.change(value.filter_map(option => all.get(try option.value.to_int())?.id))}
  />
}
