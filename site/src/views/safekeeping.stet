// Backups, starting afresh, and notices about the state of the saved register.
import browser
import icons { Icon }
import locale
import router
import uploads
import widgets/dialog
import widgets/menus
import widgets/toasts
import ../rules/backup
import ../rules/register { Register }
import ../sample
import ../store

pub view RegisterMenu() {
  <menus.Popover class="ghost icon" aria-label="Backups" data-tip="Backups" popup_label="Backups">
    view label() { <Icon name={icons.archive}/> }
    <div class="stack">
      <p class="muted">
        "The register is kept only in this browser. A backup is a file that you can take elsewhere."
      </p>
      <button on.click={download()}><Icon name={icons.download}/>"Download a backup"</button>
      <uploads.FileButton
        accept=".json"
        multiple={false}
        on.files={for file in value { restore(file) }}
      >
        <Icon name={icons.upload}/>"Restore a backup"
      </uploads.FileButton>
      <button class="ghost" on.click={start_with(sample.company(), "the sample company")}>
        "Load the sample company"
      </button>
      <button class="ghost danger" on.click={start_with(Register(), "an empty one")}>
        "Empty the register"
      </button>
    </div>
  </menus.Popover>
}

fn download() {
  name = locale.local_date(Clock.now()).map(day => "vestuario-{day}.json") else "vestuario.json"
  Files.download(File([backup.write(store.register)], name))
}

action restore(file: File) {
  queue if running

  text = await Files.read_text(file)
  match backup.read(text else "") {
    some(restored) => start_with(restored, "this backup")
    none => toasts.show("That file isn't a Vestuario backup, so nothing was changed.", kind: :error)
  }
}

action start_with(replacement: Register, description: Text) {
  skip if running

  menus.close_popover()
  is_wanted = store.is_untouched
    or await dialog.confirm(
      "Replace the register with {description}?",
      detail: "Every dancer, piece and show is replaced. Undo works until you close or reload the page.",
      accept: "Replace",
      is_destructive: true,
    )
  if not is_wanted { return }

  store.change(it => it = copy replacement)
  router.push("/")
}

pub view Notices() {
  if store.has_save_failed {
    <p class="alert danger notice" role="alert">
      <span>"This browser couldn't save your changes. Download a backup before you leave."</span>
      <button class="small" on.click={download()}>"Download"</button>
    </p>
  } else if store.is_unreadable {
    <p class="alert warning notice" role="alert">
      "The saved register couldn't be read, so this is the sample company. Restore a backup, if you have one."
    </p>
  } else if store.register.is_sample {
    <p class="alert notice sample screen-only">
      <span>
        "This is a sample company. Try dragging a dance, pinning a piece or mending the gaps."
      </span>
      <button class="small" on.click={start_with(Register(), "an empty one")}>
        "Start my own"
      </button>
      <button
        class="ghost icon small"
        aria-label="Hide this notice"
        on.click={store.change(it => it.is_sample = false)}
      >
        <Icon name={icons.x}/>
      </button>
    </p>
  }
}
