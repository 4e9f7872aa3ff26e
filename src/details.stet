// Spells out the selected piece's depth range, its two joins, and the log where it lies.
import extra/term_ui as ui
import extra/tui { Run, Style }
import ./app { App }
import ./depths { Range }
import ./grade { Join }
import ./measure { length_text, span_text }
import ./palette
import ./piece { End }
import ./restoration { Restoration, Slot }
import ./rock_log { Verdict }

const rows = 4

pub fn show(app: App) {
  lane = app.cursor.lane
  if app.selected() is some(slot) { return show_piece(app, slot) }

  ui.column(height: :fixed(rows), () => {
    if lane < app.work.tray.loose_lane() {
      range = Range { top: app.work.tray.markers[lane], bottom: app.work.tray.markers[lane + 1] }
      line("Run {lane + 1}", [Run { text: "is empty" }])
      line("Log", [logged(app.work, range)])
    }
  })
}

fn show_piece(app: App, slot: Slot) {
  slots = app.work.slots(app.cursor.lane)
  above = slots.get(app.cursor.slot - 1) else app.work.slot_above(app.cursor.lane)
  below = slots.get(app.cursor.slot + 1) else app.work.slot_below(app.cursor.lane)
  joins = app.work.joins_above(if below is some(next) { [slot, next] } else { [slot] }, above)
  (top, bottom) = (joins[0], joins.get(1) else none)

  // A confirmed join conflicts only if the log leaves no position for its block.
  is_block_in_conflict =
    (slot.index > 0 and top?.log == :conflicts) or (slot.fits_next and bottom?.log == :conflicts)
  ui.column(height: :fixed(if is_block_in_conflict { rows + 1 } else { rows }), () => {
    line("Piece {slot.piece.number}", [Run { text: summary(slot) }])
    line("Top", end_runs(slot, above, top, is_top: true))
    line("Bottom", end_runs(slot, below, bottom, is_top: false))
    line("Log", [verdict_run(app.work.verdict(slot)), logged(app.work, slot.range)])
    if is_block_in_conflict {
      text = "the confirmed pieces conflict with the log together"
      line("Fits", [Run { text, style: palette.conflict_style }])
    }
  })
}

fn line(title: Str, runs: List<Run>) {
  heading: List<Run> = [Run { text: " {title} ".pad_end(10), style: Style { bold: true } }]
  ui.styled_text(heading + runs, wraps: false)
}

fn summary(slot: Slot) -> Text {
  length = slot.piece.shape.length
  start = "{length_text(length)}, end {if slot.piece.is_flipped { "B" } else { "A" }} up"
  range = slot.range else return "{start}, no range until the markers leave room for it"
  play = range.bottom - range.top - length
  span = span_text(range.top, range.bottom)
  if play == 0 {
    "{start}, exactly at {span}"
  } else {
    "{start}, within {span} ({length_text(play)} of play)"
  }
}

fn end_text(end: End) -> Text { "{end.rock} {end.angle}°" }

fn end_runs(slot: Slot, neighbor: Slot?, judged: Join?, is_top: Bool) -> List<Run> {
  end = if is_top { slot.piece.top() } else { slot.piece.bottom() }
  (some(other), some(join)) = (neighbor, judged) else return [Run { text: end_text(end) }]
  (grade, facing) = (join.grade(), if is_top { join.upper } else { join.lower })
  mark = palette.grade_mark(grade)
  verb = if other.place == slot.place { "fits" } else { "meets" }
  ruling = if join.is_ruled_out { "ruled out by you: " } else { "" }
  [
    Run { ..mark, text: "{mark.text} {grade.name}  {ruling}" },
    Run { text: "{end_text(end)} {verb} {other.piece.number}'s {end_text(facing)}, log " },
    verdict_run(join.log),
  ]
}

fn verdict_run(verdict: Verdict) -> Run {
  match verdict {
    :agrees => Run { text: "agrees" }
    :unlogged => Run { text: "can't say" }
    :conflicts => Run { text: "conflicts", style: palette.conflict_style }
  }
}

fn logged(work: Restoration, within: Range?) -> Run {
  var text = ""
  for interval in work.log.intervals {
    if within is some(range)
        and interval.span.top < range.bottom
        and range.top < interval.span.bottom {
      text.add("  {span_text(interval.span.top, interval.span.bottom)} {interval.rock}")
    }
  }

  Run { text, style: Style { dim: true } }
}
