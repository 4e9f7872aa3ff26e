// What the screen shows, and what each key does.
import extra/term_ui as ui
import extra/tui { Style }
import ./app { App }
import ./form
import ./measure { length_text }

pub fn show(edit app: App) {
  ui.panel("Loose", height: :fill, () => {
    for piece in app.work.tray.pieces() {
      (top, bottom) = (piece.top(), piece.bottom())
      ends = "{top.rock} {top.angle}° to {bottom.rock} {bottom.angle}°"
      ui.label("{piece.number}: {length_text(piece.shape.length)}, {ends}")
    }
  })

  if ui.is_pressed(:char('a'), help: "add pieces") { app.form = form.new_piece() }
  if ui.is_pressed(:char('q'), help: "quit") { ui.quit() }
  if app.save_problem is some(problem) {
    ui.label("NOT SAVED: {problem}", style: Style { color: :red, bold: true })
  }

  ui.key_help()
  form_dialog(edit app)
}

// Enter goes to the next field, and submits the form from the last.
fn form_dialog(edit app: App) {
  var open = app.form else return
  ui.dialog("form", copy open.title, width: :fixed(60), () => {
    var entered: Size? = none
    for at in 0..open.fields.size {
      if field_row(at, edit open.fields[at]) { entered = at }
    }

    app.form = open
    ui.text(open.note, style: Style { color: :yellow })
    ui.label("Enter goes on, Esc closes", style: Style { dim: true })
    if ui.is_pressed(:escape) { app.form = none }
    if entered is some(at) {
      if at + 1 < open.fields.size { ui.focus("field {at + 1}") } else { submit(edit app, open) }
    }
  })
}

fn field_row(at: Size, edit field: form.Field) -> Bool {
  var is_entered = false
  ui.row(() => {
    ui.label(field.label, width: :fixed(13))
    is_entered = ui.text_input("field {at}", edit field.value, placeholder: field.hint)
  })

  is_entered
}

fn submit(edit app: App, filled: form.Form) {
  app.submit(filled) catch mistake {
    app.form = form.Form { ..filled, note: mistake.message }
    return ui.focus("field {mistake.field}")
  }

  ui.focus("field 0")
}
