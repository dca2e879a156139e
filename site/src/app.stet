// A writing group's log of what it has sent to magazines.
import calls { CallError }
import ./layout { Layout }
import ./screens/desk

view NotFound(error: CallError) at else in Layout {
  <title>"Not found"</title>
  <div class="empty">
    <h1>"There's no such page"</h1>
    <a href="/">"Back to the desk"</a>
  </div>
}
