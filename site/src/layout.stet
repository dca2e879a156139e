// The frame round every screen.
import icons { Icon }
import router
import widgets/toasts
import ./dialogs { OpenDialog }

pub view Layout(children: view()) {
  live section = router.segments().first() else ""

  <div class="shell side">
    <header>
      <a class="brand" href="/"><Icon name={icons.feather}/>"Submission Log"</a>
      <nav>
        <a href="/" aria-current={if @section == "" { "page" }}>
          <Icon name={icons.lamp_desk}/>"Desk"
        </a>
      </nav>
      <small class="muted wide-only">"Kept in this browser, on this computer."</small>
    </header>
    <main class="flow">children()</main>
    <OpenDialog/>
    <toasts.ToastList/>
  </div>
}

pub view Missing(what: Str) {
  <title>"Not found"</title>
  <div class="empty">
    <h1>"There’s no such {what}"</h1>
    <a href="/">"Back to the desk"</a>
  </div>
}
