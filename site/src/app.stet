// The frame around every screen.
import calls { CallError }
import icons { Icon }
import ./views/show_screen

pub view Layout(children: view()) {
  <div class="shell">
    <header>
      <a class="brand" href="/"><img src="/icon.svg" alt="" width="28" height="28"/>"Vestuario"</a>
      <nav>
        <a href="/" aria-current="page"><Icon name={icons.drama}/>"Show"</a>
      </nav>
    </header>
    <main class="flow">children()</main>
  </div>
}

view NotFound(error: CallError) at else in Layout {
  <title>"Vestuario"</title>
  <div class="empty"><h1>{error.message}</h1><a href="/">"Back to the show"</a></div>
}
