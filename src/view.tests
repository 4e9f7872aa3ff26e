// A Session runs the view with no terminal.

const escape = "\x1b"

// Types the keys, and returns the text on the screen.
fn press(edit app: App, keys: Str, size: (Int, Int) = (80, 24)) -> Text {
  var session = ui.Session.new(size)
  session.send_keys(keys, uses_alt: false)
  session.render((edit provider) => with ui.View = edit provider { show(edit app) }).text()
}

test "pieces are entered one after another, and end B's rock defaults to end A's" {
  var app = App {}
  screen = press(edit app, "a215\rShale\r35\r\r90\r80\rcoal\r10\rshale\r20\r")
  expect screen.contains("Added piece 2")
  [first, second] = app.work.tray.pieces() else panic("two were entered")
  expect first.shape.length == 215 and first.top().angle == 35 and first.bottom().rock == "shale"
  expect second.top().rock == "coal" and second.bottom().angle == 20
}

test "a mistake keeps what was typed, and goes back to its field" {
  var app = App {}
  expect press(edit app, "a215\rshale\r95\r\r90\r").contains("from 0 to 90")
  expect app.work.tray.pieces().is_empty()

  app = App {}
  _ = press(edit app, "a215\rshale\r95\r\r90\r\x7f\r\r\r")
  expect app.work.tray.pieces().map(piece => piece.top().angle) == [9]
}

test "Esc closes a form and adds nothing" {
  var app = App {}
  expect not press(edit app, "a215\r{escape}").contains("Add a piece")
  expect app.work.tray.pieces().is_empty()
}
