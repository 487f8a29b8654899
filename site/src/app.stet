// The frame around every screen.
import calls { CallError }
import icons { Icon }
import router
import widgets/dialog
import widgets/shortcuts
import widgets/toasts
import widgets/tooltips
import ./store
import ./views/costume_screen
import ./views/dancer_screen
import ./views/piece_screen
import ./views/safekeeping { Notices, RegisterMenu }
import ./views/show_screen

type Shortcut = undo | redo

const commands = [
  shortcuts.Command { id: Shortcut.undo, label: "Undo", keys: "mod+z" },
  shortcuts.Command { id: Shortcut.redo, label: "Redo", keys: "mod+shift+z" },
]

pub view Layout(children: view()) {
  var listener = shortcuts.Listener()

  <div
    class="shell"
    on.keydown={match @listener.press(event, commands) else return {
      :undo => store.undo()
      :redo => store.redo()
    }}
  >
    <header>
      <a class="brand" href="/"><img src="/icon.svg" alt="" width="28" height="28"/>"Vestuario"</a>
      <nav>
        <a href="/" aria-current={current("")}><Icon name={icons.drama}/>"Show"</a>
        <a href="/dancers" aria-current={current("dancers")}><Icon name={icons.users}/>"Dancers"</a>
        <a href="/pieces" aria-current={current("pieces")}><Icon name={icons.shirt}/>"Pieces"</a>
        <a href="/costumes" aria-current={current("costumes")}>
          <Icon name={icons.flower}/>"Costumes"
        </a>
      </nav>
      <div class="row tools">
        <button
          class="ghost icon"
          aria-label="Undo"
          data-tip="Undo"
          disabled={not store.can_undo}
          on.click={store.undo()}
        >
          <Icon name={icons.undo_2}/>
        </button>
        <button
          class="ghost icon"
          aria-label="Redo"
          data-tip="Redo"
          disabled={not store.can_redo}
          on.click={store.redo()}
        >
          <Icon name={icons.redo_2}/>
        </button>
        <RegisterMenu/>
      </div>
    </header>
    <main class="flow">
      <Notices/>
      children()
    </main>
    <dialog.ConfirmDialog/>
    <toasts.ToastList/>
    <tooltips.Tooltips/>
  </div>
}

fn current(section: Str) -> Literal? {
  if (router.segments().first() else "") == section { "page" } else { none }
}

view NotFound(error: CallError) at else in Layout {
  <title>"Vestuario"</title>
  <div class="empty"><h1>{error.message}</h1><a href="/">"Back to the show"</a></div>
}
