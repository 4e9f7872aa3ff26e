// The forms that the curator fills in, and how their text is read.
import ./measure { Angle, Depth, Length, length_text, meters_text }
import ./piece { End, Number, Piece, Rock, Shape, parse_rock }
import ./rock_log { Span }

pub type Purpose =
  | add_piece
  | correct_piece
  | break_piece
  | find_piece
  | add_marker
  | correct_marker
  | remove_marker
  | record_log

pub data Field { label: Text, hint: Text, value: Text = "" }

// `note` says what came of the last attempt to submit the form.
pub data Form { purpose: Purpose, title: Text, fields: List<Field>, note: Text = "" }

// `field` is the position of the one that has to be corrected.
pub data Mistake { field: Size, message: Text }

pub fn new_piece() -> Form {
  fields: List<Field> = [
    Field { label: "Length", hint: "millimeters" },
    Field { label: "End A rock", hint: "such as shale" },
    Field { label: "End A angle", hint: "to the axis, 90 is square" },
    Field { label: "End B rock", hint: "blank for the same as A" },
    Field { label: "End B angle", hint: "to the axis, 90 is square" },
  ]

  Form { purpose: :add_piece, title: "Add a piece", fields }
}

pub fn correction(piece: Piece) -> Form {
  (a, b) = (piece.shape.a, piece.shape.b)
  values: List<Text> = ["{piece.shape.length}", a.rock, "{a.angle}", b.rock, "{b.angle}"]
  var fields = new_piece().fields
  for at, value in values { fields[at].value = value }
  Form { purpose: :correct_piece, title: "Correct piece {piece.number}", fields }
}

pub fn breakage(piece: Piece) -> Form {
  rock_hint: Text = if piece.shape.has_one_rock() {
    "blank for the same as end A"
  } else {
    "such as {piece.shape.a.rock} or {piece.shape.b.rock}"
  }

  fields: List<Field> = [
    Field { label: "Distance", hint: "millimeters from end A to the break" },
    Field { label: "Break rock", hint: rock_hint },
    Field { label: "Break angle", hint: "to the axis, 90 is square" },
  ]

  title = "Break piece {piece.number}, which is {length_text(piece.shape.length)}"
  Form { purpose: :break_piece, title, fields }
}

pub fn search() -> Form {
  field = Field { label: "Number", hint: "as written on the piece" }
  Form { purpose: :find_piece, title: "Go to a piece", fields: [field] }
}

pub fn new_marker() -> Form {
  Form { purpose: :add_marker, title: "Add a depth marker", fields: [depth_field("Depth", none)] }
}

pub fn marker_correction(likely: Depth?) -> Form {
  fields: List<Field> = [depth_field("Depth", likely), depth_field("New depth", none)]
  Form { purpose: :correct_marker, title: "Correct a marker", fields }
}

pub fn marker_removal(likely: Depth?) -> Form {
  Form { purpose: :remove_marker, title: "Remove a marker", fields: [depth_field("Depth", likely)] }
}

pub fn log_entry(likely_top: Depth?) -> Form {
  fields: List<Field> = [
    depth_field("From", likely_top),
    depth_field("To", none),
    Field { label: "Rock", hint: "blank to erase these depths" },
  ]

  Form { purpose: :record_log, title: "Enter the original log", fields }
}

fn depth_field(label: Str, depth: Depth?) -> Field {
  Field {
    label,
    hint: "meters, such as 120.5",
    value: depth.map(known => meters_text(known)) else "",
  }
}

pub fn Form.number(self) -> Number? { Number.of(try @fields[0].value.trim().to_int()) }

pub fn Form.logged(self) -> (Span, Rock?) {
  (top, bottom) = (@depth(0), @depth(1))
  if bottom <= top {
    fail Mistake { field: 1, message: "Give a depth below the first." }
  }

  (Span { top, bottom }, parse_rock(@fields[2].value))
}

pub fn Form.depth(self, field: Size) -> Depth {
  measure.parse_depth(@fields[field].value)
    else fail Mistake { field, message: "Give a depth in meters, from 0 to 99999.999." }
}

pub fn Form.shape(self) -> Shape {
  length = measure.parse_length(@fields[0].value)
    else fail Mistake { field: 0, message: "Give a length in whole millimeters, such as 215." }
  rock = parse_rock(@fields[1].value) else fail Mistake { field: 1, message: "Name the rock." }
  a = End { rock, angle: @angle(2) }
  b = End { rock: parse_rock(@fields[3].value) else rock, angle: @angle(4) }
  Shape { length, a, b }
}

// How far from end A a piece of this shape has broken, and what the break is like.
pub fn Form.break_in(self, shape: Shape) -> (Length, End) {
  // A rock that she didn't type is never a guess between two.
  claim if succeeds and parse_rock(@fields[1].value) is none {
    result.1.rock == shape.a.rock and result.1.rock == shape.b.rock
  }

  if measure.parse_length(@fields[0].value) is some(distance) and distance < shape.length {
    return (distance, End { rock: @break_rock(shape), angle: @angle(2) })
  }

  message = "Give whole millimeters, from 1 to {shape.length - 1}."
  fail Mistake { field: 0, message }
}

fn Form.break_rock(self, shape: Shape) -> Rock {
  if parse_rock(@fields[1].value) is some(typed) { return typed }
  if shape.has_one_rock() { return shape.a.rock }

  message = "End A is {shape.a.rock} and end B is {shape.b.rock}. Name the rock at the break."
  fail Mistake { field: 1, message }
}

fn Form.angle(self, field: Size) -> Angle {
  measure.parse_angle(@fields[field].value)
    else fail Mistake { field, message: "Give an angle in whole degrees, from 0 to 90." }
}
