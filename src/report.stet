// The restored order as CSV, with a row for each piece and for each run's missing length.
import csv
import ./grade { Join }
import ./measure { meters_text }
import ./restoration { Restoration, Slot }

// A run's missing length has only the first five columns. The last two are about the join between a
// piece and the one before it.
const columns: List<Text> = [
  "run",
  "piece",
  "length_mm",
  "shallowest_top_m",
  "deepest_bottom_m",
  "upper_end",
  "top_rock",
  "top_angle",
  "bottom_rock",
  "bottom_angle",
  "log",
  "join_above",
  "is_fit_confirmed",
]

pub fn to_csv(work: Restoration) -> Text {
  var writer = csv.Writer.for_people(',', line_ending: :lf)
  writer.write_row(columns)
  for lane in 0..work.tray.lanes.size {
    is_run = lane < work.tray.loose_lane()
    name = if is_run { "{lane + 1}" } else { "loose" }
    slots = work.slots(lane)
    joins = work.joins_above(slots, work.slot_above(lane))
    for at, slot in slots { writer.write_row(piece_row(work, name, slot, joins[at])) }

    if is_run and work.tray.missing(lane) > 0 { writer.write_row(missing_row(work, name, lane)) }
  }

  writer.take_text()
}

fn piece_row(work: Restoration, lane_name: Str, slot: Slot, above: Join?) -> List<Text> {
  (top, bottom) = (slot.piece.top(), slot.piece.bottom())
  [
    lane_name,
    "{slot.piece.number}",
    "{slot.piece.shape.length}",
    slot.range.map(range => meters_text(range.top)) else "",
    slot.range.map(range => meters_text(range.bottom)) else "",
    if slot.piece.is_flipped { "B" } else { "A" },
    top.rock,
    "{top.angle}",
    bottom.rock,
    "{bottom.angle}",
    work.verdict(slot).name,
    above?.grade().name else "",
    if slot.index > 0 { "yes" } else { "no" },
  ]
}

fn missing_row(work: Restoration, lane_name: Str, run: Size) -> List<Text> {
  var row: List<Text> = [
    lane_name,
    "missing",
    "{work.tray.missing(run)}",
    meters_text(work.tray.markers[run]),
    meters_text(work.tray.markers[run + 1]),
  ]
  row.grow_to(columns.size, "")
  row
}
