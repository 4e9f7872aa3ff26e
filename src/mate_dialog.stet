// Shows the list of an end's likely mates, and takes its keys.
import extra/term_ui as ui
import extra/tui { Run, Style }
import ./app { App }
import ./mates { Mate }
import ./measure { length_text }
import ./palette
import ./tray { Face, Tray }

const key_help = "↑↓ choose  Enter bring  c bring+confirm  x rule out/take back  Esc close"
const width = 78

// It leaves the status line in view, even on 24 rows.
const height: ui.Length = :percent(70)

pub fn show(edit app: App) {
  target = app.mate_list?.target else return
  ui.dialog("mates", title(app.work.tray, target), width: :fixed(width), height: height, () => {
    if edit app.mate_list is some(open) {
      open.highlighted = rows(app.work.tray, open.rows, open.highlighted)
    }

    if app.work.tray.room(target.place.lane) is some(room) {
      ui.label("Run {target.place.lane + 1} has {length_text(room)} of room left.")
    }

    ui.label(key_help, style: Style { dim: true })
    if ui.is_pressed(:enter) { app.perform(:bring_mate) }
    if ui.is_pressed(:char('c')) { app.perform(:confirm_mate) }
    if ui.is_pressed(:char('x')) { app.perform(:toggle_ruling) }
    if ui.is_pressed(:escape) { app.mate_list = none }
  })
}

// A long rock name is cut short, so that the angle still shows.
fn title(tray: Tray, target: Face) -> Text {
  piece = tray.piece_at(target)
  (end, letter) = (piece.end(target.side), piece.end_name(target.side).letter)
  rock = tui.truncate(end.rock, width / 2)
  "Mates for piece {piece.number}, end {letter.text}: {rock} {end.angle}°"
}

table Column | title: Str | width: ui.Length | align: ui.Align {
  grade      | "Grade"    | :fit             | :left
  conflicts  | "!"        | :fit             | :left
  name       | "End"      | :fit             | :right
  rock       | "Rock"     | :fill            | :left
  angle      | "Angle"    | :fit             | :right
  length     | "Length"   | :fit             | :right
  lane       | "Now in"   | :fit             | :left
}

// Returns the position of the highlight.
fn rows(tray: Tray, mates: [Mate], highlighted: Size) -> Size {
  if mates.is_empty() {
    ui.label("There are no likely mates for this end.")
    ui.spacer()
    return highlighted
  }

  columns = Column.all.map(each => ui.TableColumn {
    title: each.title,
    width: each.width,
    align: each.align,
  })

  ui.table_list("rows", columns, mates.size, highlighted, (row, at) => {
    column = Column.all[at]
    ui.styled_text([cell(tray, mates[row], column)], wraps: false, align: column.align)
  })
}

fn cell(tray: Tray, mate: Mate, column: Column) -> Run {
  lane = mate.face.place.lane
  match column {
    :grade if mate.join.is_ruled_out => Run { text: "ruled out", style: Style { dim: true } }
    :grade => {
      grade = mate.join.grade()
      mark = palette.grade_mark(grade)
      Run { ..mark, text: "{mark.text} {grade.name}" }
    }
    :conflicts => Run { text: if mate.conflicts { "!" } else { "" }, style: palette.conflict_style }
    :name => Run { text: mate.name.text() }
    :rock => Run { text: mate.end.rock }
    :angle => Run { text: "{mate.end.angle}°" }
    :length => Run { text: length_text(mate.length) }
    :lane => Run { text: if lane < tray.loose_lane() { "run {lane + 1}" } else { "loose" } }
  }
}
