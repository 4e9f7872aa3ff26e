// Runs the view with no terminal, for the tests of several modules.
import extra/term_ui as ui
import extra/tui { Frame }
import ./app { App }
import ./view

// This isn't a key. The keys on either side of it arrive separately.
const pause = "⏸"

// Esc by itself. With no pause, it and the next key would be Alt and that key.
pub const escape = "\x1b⏸"
pub const up = "\x1b[A"
pub const down = "\x1b[B"
pub const right = "\x1b[C"
pub const left = "\x1b[D"

pub fn paste(text: Str) -> Text { "\x1b[200~{text}\x1b[201~" }

// Types the keys, and returns the screen.
pub fn render(edit app: App, keys: Str, size: (Int, Int) = (80, 24)) -> Frame {
  var session = ui.Session.new(size)
  for together in keys.split_text(pause) { session.send_keys(together) }
  session.render((edit provider) => with ui.View = edit provider { view.show(edit app) })
}

// The same, for just its text.
pub fn press(edit app: App, keys: Str, size: (Int, Int) = (80, 24)) -> Text {
  render(edit app, keys, size).text()
}
