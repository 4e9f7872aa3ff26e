// Draws the tray's lanes. Depth increases from left to right, and then from row to row.
import extra/tui { Color, Frame, Run, Style }
import ./app { App }
import ./depths { Range }
import ./grade { Join }
import ./grooves { Groove, Item }
import ./measure { Angle, length_text, span_text }
import ./palette { Palette, conflict_style, grade_mark }
import ./restoration { Restoration, Slot }
import ./rock_log { RockLog }
import ./tray { Tray, total_length }

const left_margin = 4
const loose_piece_width = 12
const min_missing_width = 10

const muted = Style { dim: true }
const marker_style = Style { bold: true }
const missing_style = Style { color: :yellow }

// A lane, laid out from row `top` of the whole tray. Its heading is that row.
data Lane {
  index: Size,
  is_run: Bool,
  shows_log: Bool,
  slots: List<Slot>,
  missing: Size,
  grooves: List<Groove>,
  top: Int,
}

fn Lane.groove_height(self) -> Int {
  if @shows_log { 3 } else { 2 }
}

fn Lane.groove_row(self, groove: Size) -> Int { @top + 1 + groove * @groove_height() }

fn Lane.bottom(self) -> Int { @groove_row(@grooves.size) }

pub fn draw(edit frame: Frame, app: App, palette: Palette) {
  lanes = lay_out(app, max(frame.columns - left_margin - 1, 0))
  scroll = first_row(app, lanes, frame.rows)
  for lane in lanes {
    draw_heading(edit frame, app, lane, lane.top - scroll)
    draw_grooves(edit frame, app, palette, lane, scroll)
  }

  if scroll > 0 { frame.put(frame.columns - 1, 0, "▲", marker_style) }
  if lanes.any(lane => lane.bottom() > scroll + frame.rows) {
    frame.put(frame.columns - 1, frame.rows - 1, "▼", marker_style)
  }
}

fn lay_out(app: App, columns: Size) -> List<Lane> {
  var lanes = List<Lane>()
  for index in 0..app.work.tray.lanes.size {
    is_run = index < app.work.tray.loose_lane()
    slots = app.work.slots(index)
    missing = if is_run { app.work.tray.missing(index) } else { 0 }

    // Each item begins with a column for its join. A piece then has two ends, and its label with
    // some rock on each side.
    var items = slots.map(slot => Item {
      length: slot.piece.shape.length,
      min_width: label(slot).char_count() + 5,
    })

    if missing > 0 {
      items.push(Item { length: missing, min_width: min_missing_width })
    }

    rows = grooves.lay_out(items, columns, if is_run { columns } else { loose_piece_width })
    shows_log = is_run and not app.work.log.intervals.is_empty()
    top = lanes.last()?.bottom() else 0
    lanes.push(Lane { index, is_run, shows_log, slots, missing, grooves: rows, top })
  }

  lanes
}

// Scrolls so that the cursor is in the middle, or as near to it as the tray's ends allow.
fn first_row(app: App, lanes: [Lane], rows: Size) -> Int {
  lane = lanes[app.cursor.lane]
  groove = lane.grooves.find_last_where(each => each.first <= app.cursor.slot) else 0
  last_first_row = max(lanes[lanes.size - 1].bottom() - rows, 0)
  (lane.groove_row(groove) + 1 - rows / 2).clamp(0, last_first_row)
}

fn draw_heading(edit frame: Frame, app: App, lane: Lane, row: Int) {
  style = if lane.index == app.cursor.lane { Style { color: :cyan, bold: true } } else { muted }
  frame.put(0, row, "─".repeat(frame.columns), style)
  frame.put_row(1, row, heading(app.work.tray, lane, Style { ..style, dim: false }))
}

fn heading(tray: Tray, lane: Lane, style: Style) -> List<Run> {
  count = lane.slots.size.with_noun("piece", "pieces")
  length = length_text(total_length(tray.lanes[lane.index]))
  contents = Run { text: " {count}, {length} ─", style: muted }
  if not lane.is_run { return [Run { text: " Loose ", style }, contents] }

  span = span_text(tray.markers[lane.index], tray.markers[lane.index + 1])
  state = if lane.missing > 0 {
    Run { text: " {length_text(lane.missing)} missing ", style: missing_style }
  } else {
    Run { text: " complete ", style: Style { color: :green } }
  }

  [Run { text: " Run {lane.index + 1}  {span} ", style }, state, contents]
}

// Where an item's core is drawn. The log is in the row above, its angles are in the row below, and
// its upper join is in the column before.
data Cells { column: Int, row: Int, width: Size }

// Only the joins that are on the screen are graded.
fn draw_grooves(edit frame: Frame, app: App, palette: Palette, lane: Lane, scroll: Int) {
  var shown = List<Size>()
  for at in 0..lane.grooves.size {
    if -lane.groove_height() < lane.groove_row(at) - scroll < frame.rows { shown.push(at) }
  }

  first = lane.grooves[shown.first() else return].first
  slots = lane.slots[first..].first_items(shown.sum(at => lane.grooves[at].widths.size))
  above = lane.slots.get(first - 1) else app.work.slot_above(lane.index)
  joins = app.work.joins_above(slots, above)
  for at in shown {
    (groove, row) = (lane.grooves[at], lane.groove_row(at) - scroll)
    draw_groove(edit frame, app, palette, lane, groove, joins[groove.first - first..], row)
  }
}

// `joins` has the one above each piece, from this groove's first on.
fn draw_groove(
  edit frame: Frame,
  app: App,
  palette: Palette,
  lane: Lane,
  groove: Groove,
  joins: [Join?],
  top: Int,
) {
  row = if lane.shows_log { top + 1 } else { top }
  var column = left_margin
  for offset, width in groove.widths {
    cells = Cells { column: column + 1, row, width: width - 1 }
    if lane.slots.get(groove.first + offset) is some(slot) {
      draw_piece(edit frame, palette, slot, cells)
      draw_angles(edit frame, slot, cells, selection_style(app, lane, slot))
      draw_findings(edit frame, app.work, slot, joins[offset], cells)
    } else {
      draw_missing(edit frame, lane.missing, cells)
    }

    if lane.shows_log {
      draw_log(
        edit frame,
        app.work.log,
        palette,
        drawn_depths(app.work.tray, lane, groove.first + offset),
        cells,
      )
    }

    column += width
  }

  if lane.shows_log { frame.put(0, top, "log", muted) }
  if lane.is_run and groove.first == 0 { frame.put(left_margin, row, "┃", marker_style) }
  if lane.is_run and lane.grooves.last() == groove { frame.put(column, row, "┃", marker_style) }
}

// The arrow points from end A to end B.
fn label(slot: Slot) -> Text {
  "{slot.piece.number}{if slot.piece.is_flipped { "←" } else { "→" }}"
}

fn draw_piece(edit frame: Frame, palette: Palette, slot: Slot, cells: Cells) {
  (top, bottom) = (slot.piece.top(), slot.piece.bottom())
  frame.put_row(cells.column, cells.row, [
    Run { text: break_glyph(top.angle), style: palette.style(top.rock) },
    palette.fill(top.rock, cells.width / 2 - 1),
    palette.fill(bottom.rock, cells.width - cells.width / 2 - 1),
    Run { text: break_glyph(bottom.angle), style: palette.style(bottom.rock) },
  ])
  padded = " {label(slot)} "
  caption = if padded.char_count() + 4 <= cells.width { padded } else { label(slot) }
  put_centered(edit frame, cells, caption, Style { ..palette.style(top.rock), bold: true })
  if slot.index > 0 { frame.put(cells.column - 1, cells.row, "═", marker_style) }
}

fn break_glyph(angle: Angle) -> Str {
  if angle >= 75 { "│" } else { "/" }
}

fn draw_angles(edit frame: Frame, slot: Slot, cells: Cells, style: Style) {
  (top, bottom) = ("{slot.piece.top().angle}", "{slot.piece.bottom().angle}")
  between = "╌".repeat(cells.width - top.size - bottom.size)
  frame.put(cells.column, cells.row + 1, "{top}{between}{bottom}", style)
}

fn selection_style(app: App, lane: Lane, slot: Slot) -> Style {
  if lane.index != app.cursor.lane { return muted }

  selected = lane.slots[app.cursor.slot]
  if slot.place != selected.place { return muted }

  color: Color = if app.is_holding { :magenta } else { :cyan }
  Style { color, bold: true, reverse: app.is_holding or slot.index == selected.index }
}

// Marks the grade of a piece's upper join, and the piece itself if it conflicts with the log.
fn draw_findings(edit frame: Frame, work: Restoration, slot: Slot, above: Join?, cells: Cells) {
  if above is some(join) {
    frame.put_row(cells.column - 1, cells.row + 1, [grade_mark(join.grade())])
  }

  if work.verdict(slot) is :conflicts {
    frame.put(cells.column + 1, cells.row, "!", Style { ..conflict_style, reverse: true })
  }
}

fn draw_missing(edit frame: Frame, missing: Size, cells: Cells) {
  frame.put(cells.column, cells.row, "·".repeat(cells.width), missing_style)
  in_full = " {length_text(missing)} missing "
  caption = if in_full.size < cells.width { in_full } else { "missing" }
  put_centered(edit frame, cells, caption, missing_style)
}

// A run's pieces are drawn at their shallowest, so its missing length is drawn last.
fn drawn_depths(tray: Tray, lane: Lane, at: Size) -> Range {
  bottom = tray.markers[lane.index + 1]
  slot = lane.slots.get(at) else return Range { top: bottom - lane.missing, bottom }
  range = slot.range else panic("every piece in a run has a range")
  Range { top: range.top, bottom: range.top + slot.piece.shape.length }
}

// Each column shows the rock that's logged at its middle.
fn draw_log(edit frame: Frame, log: RockLog, palette: Palette, depths: Range, cells: Cells) {
  columns = cells.width + 1
  for offset in 0..columns {
    depth = depths.top + (depths.bottom - depths.top) * (2 * offset + 1) / (2 * columns)
    if log.rock_at(depth) is some(rock) {
      frame.put_row(cells.column - 1 + offset, cells.row - 1, [palette.log_mark(rock)])
    }
  }
}

fn put_centered(edit frame: Frame, cells: Cells, text: Str, style: Style) {
  frame.put(cells.column + (cells.width - text.char_count()) / 2, cells.row, text, style)
}
