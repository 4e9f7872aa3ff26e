// Runs the view with no terminal, for the tests of several modules.
import extra/term_ui as ui
import extra/tui { Frame }
import ./app { App }
import ./view

pub const escape = "\x1b"
pub const up = "\x1b[A"
pub const down = "\x1b[B"
pub const right = "\x1b[C"
pub const left = "\x1b[D"

// Types the keys, and returns the screen.
pub fn render(edit app: App, keys: Str, size: (Int, Int) = (80, 24)) -> Frame {
  var session = ui.Session.new(size)
  session.send_keys(keys, uses_alt: false)
  session.render((edit provider) => with ui.View = edit provider { view.show(edit app) })
}

// The same, for just its text.
pub fn press(edit app: App, keys: Str, size: (Int, Int) = (80, 24)) -> Text {
  render(edit app, keys, size).text()
}
