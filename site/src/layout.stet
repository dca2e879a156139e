// The frame round every screen.
import icons { Icon }
import router
import widgets/dialog
import widgets/toasts
import ./dialogs { OpenDialog }
import ./parts/banner { Banner }

pub view Layout(children: view()) {
  <div class="shell side">
    <header>
      <a class="brand" href="/"><Icon name={icons.feather}/>"Submission Log"</a>
      <nav>
        <a href="/" aria-current={current("")}>
          <Icon name={icons.lamp_desk}/>"Desk"
        </a>
        <a href="/pieces" aria-current={current("pieces")}>
          <Icon name={icons.scroll_text}/>"Pieces"
        </a>
        <a href="/magazines" aria-current={current("magazines")}>
          <Icon name={icons.newspaper}/>"Magazines"
        </a>
        <a href="/history" aria-current={current("history")}>
          <Icon name={icons.notebook_text}/>"History"
        </a>
        <a href="/group" aria-current={current("group")}><Icon name={icons.users}/>"Group"</a>
      </nav>
      <small class="muted wide-only">"Saved on this computer only"</small>
    </header>
    <main class="flow">
      <Banner/>
      children()
    </main>
    <OpenDialog/>
    <dialog.ConfirmDialog/>
    <toasts.ToastList/>
  </div>
}

fn current(section: Str) -> Literal? {
  if (router.segments().first() else "") == section { "page" } else { none }
}

pub view Missing(what: Str) {
  <title>"Not found"</title>
  <div class="empty">
    <h1>"There’s no such {what}"</h1>
    <a href="/">"Back to the desk"</a>
  </div>
}
