// The parts that every form for a record shares.
import icons { Icon }
import locale
import text_search
import widgets/combobox
import widgets/dialog

// A click outside doesn't close this, so a half-filled form isn't lost by accident.
pub view Editor(
  title: Str,
  problem: Text?,
  can_delete: Bool,
  on.save,
  on.delete,
  on.close,
  children: view(),
) {
  <dialog.AlertDialog class="roomy" aria-label={title} on.close={on.close()}>
    <h2>{title}</h2>
    <form on.submit={on.save()}>
      children()
      if problem is some(message) { <p class="alert danger" role="alert">{message}</p> }
      <footer>
        if can_delete {
          <button type="button" class="ghost danger delete" on.click={on.delete()}>
            <Icon name={icons.trash_2}/>"Delete"
          </button>
        }
        <button type="button" on.click={on.close()}>"Cancel"</button>
        <button class="primary">"Save"</button>
      </footer>
    </form>
  </dialog.AlertDialog>
}

pub data Named<K> { key id: K, name: Text }

pub fn by_name<K: Copy + Owned>(take all: List<Named<K>>) -> List<Named<K>> {
  locale.sort_by(edit all, it => it.name)
  all
}

// Picks several records by typing their names.
pub view Several<K: Equal + Copy + Owned>(
  label: Str,
  all: [Named<K>],
  chosen: [K],
  on.change: List<K>,
) {
  var typed = ""
  live options =
    List.filled_by(all.size, at => combobox.Option { value: "{at}", label: all[at].name })

  <combobox.MultiSelect
    aria-label={label}
    placeholder="Type to add"
    chosen={chosen.filter_map(id => @options[try all.find_where(it => it.id == id)])}
    options={@options.filter(option => text_search.contains(option.label, @typed))}
    on.search={@typed = value}
    on.change={on.change(value.filter_map(option => all.get(try option.value.to_int())?.id))}
  />
}
