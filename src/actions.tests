// Generated trays, and generated things for the curator to do to them.
import ./piece { End, Piece, Rock, Shape, Side }
import ./restoration { Restoration }
import ./rock_log { Span }
import ./samples { worked_example }
import ./screens { down, escape, left, right, up }
import ./tray { Place }

// Markers and log entries are 100 mm apart, so that they often meet each other and the pieces.
pub type Decimeter = Int where 95 <= it <= 125
pub type Arrow = Int where 0 <= it <= 3
pub type Digit = Int where 0 <= it <= 3
pub type Small = Int where 1 <= it <= 8
pub type Kind = coal | shale | sandstone

pub fn Kind.rock(self) -> Rock { "{@name}" }

// A piece's measurements, from few enough values that pieces often fill a run or fit each other.
pub data Sketch { size: Small, a: Kind, a_angle: Small, b: Kind, b_angle: Small }

pub fn Sketch.shape(self) -> Shape {
  Shape {
    length: 100 * @size,
    a: End { rock: @a.rock(), angle: 5 * @a_angle },
    b: End { rock: @b.rock(), angle: 5 * @b_angle },
  }
}

// These are in the order of the form's fields.
pub type Field = length | a_rock | a_angle | b_rock | b_angle

fn Sketch.typed(self) -> List<Text> {
  shape = @shape()
  ["{shape.length}", shape.a.rock, "{shape.a.angle}", shape.b.rock, "{shape.b.angle}"]
}

// Where a piece breaks. Some of these are too far for it, and some leave a part of 1 mm.
pub table Distance | millimeters: Int {
  chip             | 1
  short            | 50
  nearly_whole     | 99
  whole            | 100
  long             | 300
}

// What she does with a row in the list of mates.
pub table Choice | key: Str {
  bring          | "\r"
  confirm        | "c"
  rule_out       | "x"
}

pub type Action =
  | select(Arrow)
  | carry(Arrow)
  | hold
  | send(Digit)
  | flip
  | toggle_fit
  | mate(Side, row: Digit, Choice)
  | add_marker(Decimeter)
  | remove_marker(Decimeter)
  | correct_marker(Decimeter?, Decimeter)  // With none, she keeps the marker that's offered.
  | log(Decimeter, Decimeter, Kind?)
  | add(Sketch)
  | correct(Field, Sketch)
  | snap(Distance, Kind?, angle: Small)
  | remove
  | find(Small)
  | undo
  | redo

pub type Actions = List<Action> where it.size <= 24

// If a key opens no form or list, as with no piece selected, she doesn't go on to type in one.
pub fn Action.keys(self, selected: Piece?) -> Text {
  has_selection = selected is not none
  arrows = [up, down, left, right]
  match self {
    :select(arrow) => arrows[arrow]
    :carry(arrow) => " {arrows[arrow]} "
    :hold => " "
    :send(digit) => "{digit}"
    :flip => "f"
    :toggle_fit => "c"
    :mate(side, row, choice) => {
      key = if side is :top { "t" } else { "b" }
      if has_selection { "{key}{down.repeat(row)}{choice.key}{escape}" } else { key }
    }
    :add_marker(depth) => "m{meters(depth)}\r{escape}"
    :remove_marker(depth) => "M\x15{meters(depth)}\r{escape}"
    :correct_marker(from, to) =>
      "E{from.map(depth => "\x15{meters(depth)}") else ""}\r{meters(to)}\r{escape}"
    :log(top, bottom, kind) =>
      "l\x15{meters(top)}\r{meters(bottom)}\r{kind?.name else ""}\r{escape}"
    :add(sketch) => "a{sketch.typed().join("\r")}\r{escape}"
    :correct(_, _) if not has_selection => "e"
    :correct(field, sketch) => {
      at = Int(field)
      "e{"\r".repeat(at)}\x15{sketch.typed()[at]}{"\r".repeat(5 - at)}{escape}"
    }
    :snap(_, _, _) if not has_selection or selected?.shape.length == 1 => "s"
    :snap(distance, kind, angle) =>
      "s{distance.millimeters}\r{kind?.name else ""}\r{5 * angle}\r{escape}"
    :remove => "x"
    :find(number) => "g{number}\r{escape}"
    :undo => "u"
    :redo => "r"
  }
}

fn meters(depth: Decimeter) -> Text { "{depth / 10}.{depth % 10}" }

// `lane` is where the piece goes if there's room, and `is_fitted` joins it to the one before it.
pub data Entered { sketch: Sketch, lane: Digit, is_flipped: Bool, is_fitted: Bool }

pub type Markers = List<Decimeter> where it.size <= 4
pub type Pieces = List<Entered> where it.size <= 7

// The tray that she begins with.
pub type Start = example | entered(Markers, Pieces, Kind?)

pub fn Start.work(self) -> Restoration {
  :entered(markers, pieces, logged) = self else return worked_example()
  var work = Restoration {}
  for depth in Set.of(markers) { work.tray.add_marker(100 * depth) }
  work.log.record(Span { top: 10_000, bottom: 12_000 }, logged?.rock())
  for piece in pieces {
    _ = work.tray.add_piece(piece.sketch.shape())
    loose = work.tray.loose_lane()
    var place = Place { lane: loose, block: work.tray.lanes[loose].size - 1 }
    if piece.lane < loose and piece.sketch.shape().length <= work.tray.missing(piece.lane) {
      to = Place { lane: piece.lane, block: work.tray.lanes[piece.lane].size }
      work.tray.move(place, to)
      place = to
    }

    if piece.is_flipped { work.tray.flip(place) }
    if piece.is_fitted and place.block > 0 {
      work.tray.confirm_fit(Place { ..place, block: place.block - 1 })
    }
  }

  work
}
