// Spells out the selected piece's depth range, its two joins, and the log where it lies.
import extra/term_ui as ui
import extra/tui { Run, Style }
import ./app { App }
import ./depths { Range }
import ./grade { Join }
import ./measure { length_text, span_text }
import ./palette
import ./piece { End }
import ./restoration { Restoration, Slot }
import ./rock_log { Verdict }

const rows = 4
const heading_width = 10

// On a narrower screen the lines are cut off at its edge, since the lanes need the rows more.
const min_columns = 80

pub fn show(app: App, columns: Size) {
  lane = app.cursor.lane
  if app.selected() is some(slot) { return show_piece(app, slot, columns) }

  ui.column(height: :fixed(rows), () => {
    if lane < app.work.tray.loose_lane() {
      range = Range { top: app.work.tray.markers[lane], bottom: app.work.tray.markers[lane + 1] }
      line("Run {lane + 1}", [Run { text: "is empty" }])
      line("Log", [logged(app.work, range)])
    }
  })
}

fn show_piece(app: App, slot: Slot, columns: Size) {
  slots = app.work.slots(app.cursor.lane)
  above = slots.get(app.cursor.slot - 1) else app.work.slot_above(app.cursor.lane)
  below = slots.get(app.cursor.slot + 1) else app.work.slot_below(app.cursor.lane)
  joins = app.work.joins_above(if below is some(next) { [slot, next] } else { [slot] }, above)
  (top, bottom) = (joins[0], joins.get(1) else none)

  // A confirmed join conflicts only if the log leaves no position for its block.
  is_block_in_conflict =
    (slot.index > 0 and top?.log == :conflicts) or (slot.fits_next and bottom?.log == :conflicts)
  room = max(columns, min_columns) - heading_width
  top_lines = end_lines(slot, above, top, is_top: true, room: room)
  bottom_lines = end_lines(slot, below, bottom, is_top: false, room: room)
  height = 2 + top_lines.size + bottom_lines.size + Int(is_block_in_conflict)
  ui.column(height: :fixed(height), () => {
    line("Piece {slot.piece.number}", [Run { text: summary(slot) }])
    for at, runs in top_lines {
      line(if at == 0 { "Top" } else { "" }, runs)
    }

    for at, runs in bottom_lines {
      line(if at == 0 { "Bottom" } else { "" }, runs)
    }

    line("Log", [verdict_run(app.work.verdict(slot)), logged(app.work, slot.range)])
    if is_block_in_conflict {
      text = "the confirmed pieces conflict with the log together"
      line("Fits", [Run { text, style: palette.conflict_style }])
    }
  })
}

fn line(title: Str, runs: List<Run>) {
  heading = Run { text: " {title} ".pad_end(heading_width), style: Style { bold: true } }
  ui.styled_text([heading] + runs, wraps: false)
}

fn summary(slot: Slot) -> Text {
  length = slot.piece.shape.length
  start = "{length_text(length)}, end {if slot.piece.is_flipped { "B" } else { "A" }} up"
  range = slot.range else return "{start}, no range until the markers leave room for it"
  play = range.bottom - range.top - length
  span = span_text(range.top, range.bottom)
  if play == 0 {
    "{start}, exactly at {span}"
  } else {
    "{start}, within {span} ({length_text(play)} of play)"
  }
}

// An end's rock and angle, and the words around them.
data Phrase { before: List<Run> = [], end: End, after: List<Run> = [] }

fn Phrase.runs(self, rock: Str) -> List<Run> {
  @before + [Run { text: "{rock} {@end.angle}°" }] + @after
}

fn Phrase.whole(self) -> List<Run> { @runs(@end.rock) }

// Only the rock's name is shortened.
fn Phrase.within(self, room: Int) -> List<Run> {
  @runs(tui.truncate(@end.rock, max(room - tui.row_width(@runs("")), 1)))
}

// A join that's too wide for one line gets a line for each of its ends.
fn end_lines(
  slot: Slot,
  neighbor: Slot?,
  judged: Join?,
  is_top: Bool,
  room: Int,
) -> List<List<Run>> {
  end = if is_top { slot.piece.top() } else { slot.piece.bottom() }
  (some(other), some(join)) = (neighbor, judged) else return [Phrase { end }.within(room)]
  (grade, facing) = (join.grade(), if is_top { join.upper } else { join.lower })
  mark = palette.grade_mark(grade)
  verb = if other.place == slot.place { "fits" } else { "meets" }
  ruling = if join.is_ruled_out { "ruled out by you: " } else { "" }
  own = Phrase { before: [Run { ..mark, text: "{mark.text} {grade.name}  {ruling}" }], end }
  theirs = Phrase {
    before: [Run { text: "{verb} {other.piece.number}'s " }],
    end: facing,
    after: [Run { text: ", log " }, verdict_run(join.log)],
  }

  both = own.whole() + [Run { text: " " }] + theirs.whole()
  if tui.row_width(both) <= room { [both] } else { [own.within(room), theirs.within(room)] }
}

fn verdict_run(verdict: Verdict) -> Run {
  match verdict {
    :agrees => Run { text: "agrees" }
    :unlogged => Run { text: "can't say" }
    :conflicts => Run { text: "conflicts", style: palette.conflict_style }
  }
}

fn logged(work: Restoration, within: Range?) -> Run {
  var text = ""
  for interval in work.log.intervals {
    if within is some(range)
        and interval.span.top < range.bottom
        and range.top < interval.span.bottom {
      text.add("  {span_text(interval.span.top, interval.span.bottom)} {interval.rock}")
    }
  }

  Run { text, style: Style { dim: true } }
}
