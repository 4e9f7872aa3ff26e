// What the screen shows, and what each key does.
import extra/term_ui as ui
import extra/tui { Key, Run, Style }
import ./app { App, Command }
import ./details
import ./form
import ./lanes
import ./mate_dialog
import ./measure { length_text }
import ./palette { Palette }

const bindings: List<(Key, Command)> = [
  (:left, :step(:left)),
  (:right, :step(:right)),
  (:up, :step(:up)),
  (:down, :step(:down)),
  (:char(' '), :toggle_hold),
  (:escape, :put_down),
  (:char('0'), :set_loose),
  (:char('f'), :flip),
  (:char('c'), :toggle_fit),
  (:char('t'), :list_mates(:top)),
  (:char('b'), :list_mates(:bottom)),
  (:char('u'), :undo),
  (:char('r'), :redo),
  (:char('a'), :add_pieces),
  (:char('e'), :correct_piece),
  (:char('s'), :break_piece),
  (:char('x'), :remove_piece),
  (:char('g'), :find_piece),
  (:char('m'), :add_marker),
  (:char('E'), :correct_marker),
  (:char('M'), :remove_marker),
  (:char('l'), :record_log),
]

const help = """
  ←↑↓→   select a piece               a  add pieces
  Space  hold it, for arrows to move  e  edit the piece
  1-9    send it to that run          s  record that it broke in two
  0      set it loose                 x  remove the piece
  f      flip it                      g  go to a piece's number
  c      confirm its fit with the     m  add depth markers
         next piece, or release it    E  correct a marker's depth
  u, r   undo, redo                   M  remove a marker
  t      list mates for its top       l  enter the original log
  b      list mates for its bottom    q  quit; saving is automatic
         In that list, Enter brings a mate, c confirms its fit too,
         and x rules it out or takes that back.

  Depth increases to the right. Under each piece are its break
  angles, and its arrow points from end A to end B.

  ✓ good  ~ fair  ? weak  ✗ poor   how well two ends join
  ═ a confirmed fit    ┃ a marker    ! the log has another rock

  Missing length is drawn last, but could be anywhere in its run.
  """

pub fn show(edit app: App) {
  ui.with_size((columns, _) => draw(app, columns))
  for (key, command) in bindings {
    if ui.is_pressed(key) { app.perform(command) }
  }

  for run, digit in "123456789".char_list() {
    if ui.is_pressed(:char(digit)) { app.perform(:send_to_run(run)) }
  }

  if ui.is_pressed(:char('q')) { ui.quit() }
  if ui.is_pressed(:char('?')) { app.shows_help = true }
  if app.shows_help { help_dialog(edit app) }
  form_dialog(edit app)
  mate_dialog.show(edit app)
}

fn draw(app: App, columns: Size) {
  palette = Palette(app.work)
  title_bar(app)
  ui.canvas((edit frame) => lanes.draw(edit frame, app, palette))
  ui.styled_text(palette.legend(), wraps: false)
  details.show(app, columns)
  status_line(app)
  key_line([
    ("←↑↓→", "select"),
    ("Space", "hold"),
    ("1-9", "to run"),
    ("0", "loose"),
    ("f", "flip"),
    ("c", "confirm fit"),
    ("t b", "mates"),
  ])
  key_line([
    ("a", "add pieces"),
    ("e", "edit"),
    ("g", "go to"),
    ("m", "marker"),
    ("l", "log"),
    ("u", "undo"),
    ("?", "help"),
    ("q", "quit"),
  ])
}

fn title_bar(app: App) {
  ui.row(style: Style { reverse: true, bold: true }, () => {
    ui.label(" The Dropped Core Tray", width: :fill)
    if app.work.tray.total_missing() is some(missing) {
      ui.label("{length_text(missing)} missing from the runs ")
    }
  })
}

fn status_line(app: App) {
  if app.save_problem is some(problem) {
    ui.label("NOT SAVED: {problem}", style: Style { color: :red, bold: true })
  }

  ui.label(if app.notice.is_empty() { hint(app) } else { app.notice }, style: Style {
    color: :yellow,
  })
}

fn hint(app: App) -> Text {
  if app.is_holding {
    "Holding. The arrows move it, and Space puts it down."
  } else if app.work.tray.markers.size < 2 {
    "Press m to enter the depths of the tray's two ends, and any markers between."
  } else if app.work.tray.lanes.all(blocks => blocks.is_empty()) {
    "Press a to enter the pieces."
  } else {
    ""
  }
}

fn key_line(keys: [(Str, Str)]) {
  runs = keys.flat_map(((key, meaning)) => [
    Run { text: key, style: Style { bold: true } },
    Run { text: " {meaning}  ", style: Style { dim: true } },
  ])
  ui.styled_text(runs, wraps: false)
}

fn help_dialog(edit app: App) {
  ui.dialog("help", "Help (Esc closes)", width: :fixed(72), () => {
    for line in help.lines() { ui.label(line) }
    if ui.is_pressed(:escape) or ui.is_pressed(:char('?')) { app.shows_help = false }
  })
}

// Enter goes to the next field, and submits the form from the last.
fn form_dialog(edit app: App) {
  var open = app.form else return
  ui.dialog("form", copy open.title, width: :fixed(60), () => {
    var entered: Size? = none
    for at in 0..open.fields.size {
      if field_row(at, edit open.fields[at]) { entered = at }
    }

    app.form = open
    ui.text(open.note, style: Style { color: :yellow })
    ui.label("Enter goes on, Esc closes", style: Style { dim: true })
    if ui.is_pressed(:escape) { app.form = none }
    if entered is some(at) {
      if at + 1 < open.fields.size { ui.focus("field {at + 1}") } else { submit(edit app, open) }
    }
  })
}

fn field_row(at: Size, edit field: form.Field) -> Bool {
  var is_entered = false
  ui.row(() => {
    ui.label(field.label, width: :fixed(13))
    is_entered = ui.text_input("field {at}", edit field.value, placeholder: field.hint)
  })

  is_entered
}

fn submit(edit app: App, filled: form.Form) {
  app.submit(filled) catch mistake {
    app.form = form.Form { ..filled, note: mistake.message }
    return ui.focus("field {mistake.field}")
  }

  ui.focus("field 0")
}
