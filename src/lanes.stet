// Draws the tray's lanes. Depth increases from left to right, and then from row to row.
import extra/tui { Color, Frame, Run, Style }
import ./app { App }
import ./grooves { Groove, Item }
import ./measure { Angle, length_text, span_text }
import ./palette { Palette }
import ./restoration { Slot }
import ./tray { Tray, total_length }

const left_margin = 1
const loose_piece_width = 12
const min_missing_width = 10
const groove_height = 2

const muted = Style { dim: true }
const marker_style = Style { bold: true }
const missing_style = Style { color: :yellow }

// A lane, laid out from row `top` of the whole tray. Its heading is that row.
data Lane { index: Size, slots: List<Slot>, missing: Size, grooves: List<Groove>, top: Int }

fn Lane.groove_row(self, groove: Size) -> Int { @top + 1 + groove * groove_height }

fn Lane.bottom(self) -> Int { @groove_row(@grooves.size) }

pub fn draw(edit frame: Frame, app: App, palette: Palette) {
  lanes = lay_out(app, max(frame.columns - left_margin - 1, 0))
  scroll = first_row(app, lanes, frame.rows)
  for lane in lanes {
    draw_heading(edit frame, app, lane, lane.top - scroll)
    for at, groove in lane.grooves {
      row = lane.groove_row(at) - scroll
      if -groove_height < row < frame.rows {
        draw_groove(edit frame, app, palette, lane, groove, row)
      }
    }
  }

  if scroll > 0 { frame.put(frame.columns - 1, 0, "▲", marker_style) }
  if lanes.any(lane => lane.bottom() > scroll + frame.rows) {
    frame.put(frame.columns - 1, frame.rows - 1, "▼", marker_style)
  }
}

fn lay_out(app: App, columns: Size) -> List<Lane> {
  var lanes = List<Lane>()
  for index in 0..app.work.tray.lanes.size {
    is_run = index < app.work.tray.loose_lane()
    slots = app.work.slots(index)
    missing = if is_run { app.work.tray.missing(index) } else { 0 }

    // Each item begins with a column for its join. A piece then has two ends, and its label with
    // some rock on each side.
    var items = slots.map(slot => Item {
      length: slot.piece.shape.length,
      min_width: label(slot).char_count() + 5,
    })

    if missing > 0 {
      items.push(Item { length: missing, min_width: min_missing_width })
    }

    rows = grooves.lay_out(items, columns, if is_run { columns } else { loose_piece_width })
    lanes.push(Lane { index, slots, missing, grooves: rows, top: lanes.last()?.bottom() else 0 })
  }

  lanes
}

// Scrolls so that the cursor is in the middle, or as near to it as the tray's ends allow.
fn first_row(app: App, lanes: [Lane], rows: Size) -> Int {
  lane = lanes[app.cursor.lane]
  groove = lane.grooves.find_last_where(each => each.first <= app.cursor.slot) else 0
  last_first_row = max(lanes[lanes.size - 1].bottom() - rows, 0)
  (lane.groove_row(groove) + groove_height / 2 - rows / 2).clamp(0, last_first_row)
}

fn draw_heading(edit frame: Frame, app: App, lane: Lane, row: Int) {
  style = if lane.index == app.cursor.lane { Style { color: :cyan, bold: true } } else { muted }
  frame.put(0, row, "─".repeat(frame.columns), style)
  frame.put_row(1, row, heading(app.work.tray, lane, Style { ..style, dim: false }))
}

fn heading(tray: Tray, lane: Lane, style: Style) -> List<Run> {
  contents = Run {
    text: " {lane.slots.size.with_noun("piece", "pieces")}, {length_text(total_length(tray.lanes[lane.index]))} ",
    style: muted,
  }

  if lane.index == tray.loose_lane() { return [Run { text: " Loose ", style }, contents] }

  span = span_text(tray.markers[lane.index], tray.markers[lane.index + 1])
  state = if lane.missing > 0 {
    Run { text: " {length_text(lane.missing)} missing ", style: missing_style }
  } else {
    Run { text: " complete ", style: Style { color: :green } }
  }

  [Run { text: " Run {lane.index + 1}  {span} ", style }, state, contents]
}

fn draw_groove(
  edit frame: Frame,
  app: App,
  palette: Palette,
  lane: Lane,
  groove: Groove,
  row: Int,
) {
  var column = left_margin
  for offset, width in groove.widths {
    at = groove.first + offset
    if lane.slots.get(at) is some(slot) {
      if slot.index > 0 { frame.put(column, row, "═", marker_style) }
      draw_piece(edit frame, palette, slot, column + 1, row, width - 1)
      draw_angles(
        edit frame,
        slot,
        column + 1,
        row + 1,
        width - 1,
        selection_style(app, lane, slot),
      )
    } else {
      draw_missing(edit frame, lane.missing, column + 1, row, width - 1)
    }

    column += width
  }

  if lane.index < app.work.tray.loose_lane() {
    if groove.first == 0 { frame.put(left_margin, row, "┃", marker_style) }
    if lane.grooves.last() == groove { frame.put(column, row, "┃", marker_style) }
  }
}

// The arrow points from end A to end B.
fn label(slot: Slot) -> Text {
  "{slot.piece.number}{if slot.piece.is_flipped { "←" } else { "→" }}"
}

fn draw_piece(edit frame: Frame, palette: Palette, slot: Slot, column: Int, row: Int, width: Size) {
  (top, bottom) = (slot.piece.top(), slot.piece.bottom())
  frame.put_row(column, row, [
    Run { text: break_glyph(top.angle), style: palette.style(top.rock) },
    palette.fill(top.rock, width / 2 - 1),
    palette.fill(bottom.rock, width - width / 2 - 1),
    Run { text: break_glyph(bottom.angle), style: palette.style(bottom.rock) },
  ])
  put_centered(edit frame, column, row, width, label(slot), Style { bold: true })
}

fn break_glyph(angle: Angle) -> Str {
  if angle >= 75 { "│" } else { "/" }
}

fn draw_angles(edit frame: Frame, slot: Slot, column: Int, row: Int, width: Size, style: Style) {
  (top, bottom) = ("{slot.piece.top().angle}", "{slot.piece.bottom().angle}")
  frame.put(column, row, "{top}{"╌".repeat(width - top.size - bottom.size)}{bottom}", style)
}

fn selection_style(app: App, lane: Lane, slot: Slot) -> Style {
  if lane.index != app.cursor.lane { return muted }

  selected = lane.slots[app.cursor.slot]
  if slot.place != selected.place { return muted }

  color: Color = if app.is_holding { :magenta } else { :cyan }
  Style { color, bold: true, reverse: app.is_holding or slot.index == selected.index }
}

fn draw_missing(edit frame: Frame, missing: Size, column: Int, row: Int, width: Size) {
  frame.put(column, row, "·".repeat(width), missing_style)
  in_full = " {length_text(missing)} missing "
  put_centered(
    edit frame,
    column,
    row,
    width,
    if in_full.size < width { in_full } else { "missing" },
    missing_style,
  )
}

fn put_centered(edit frame: Frame, column: Int, row: Int, width: Size, text: Str, style: Style) {
  frame.put(column + (width - text.char_count()) / 2, row, text, style)
}
