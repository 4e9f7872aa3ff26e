// The forms that the curator fills in, and how their text is read.
import ./measure { Angle, Depth, meters_text }
import ./piece { End, Shape, parse_rock }

pub type Purpose = add_piece | add_marker | remove_marker

pub data Field { label: Text, hint: Text, value: Text = "" }

// `note` says what came of the last attempt to submit the form.
pub data Form { purpose: Purpose, title: Text, fields: List<Field>, note: Text = "" }

// `field` is the position of the one that has to be corrected.
pub data Mistake { field: Size, message: Text }

pub fn new_piece() -> Form {
  fields: List<Field> = [
    Field { label: "Length", hint: "millimeters" },
    Field { label: "End A rock", hint: "such as shale" },
    Field { label: "End A angle", hint: "to the axis, 90 is square" },
    Field { label: "End B rock", hint: "blank for the same as A" },
    Field { label: "End B angle", hint: "to the axis, 90 is square" },
  ]

  Form { purpose: :add_piece, title: "Add a piece", fields }
}

pub fn new_marker() -> Form {
  field = Field { label: "Depth", hint: "meters, such as 120.5" }
  Form { purpose: :add_marker, title: "Add a depth marker", fields: [field] }
}

pub fn marker_removal(likely: Depth?) -> Form {
  field = Field {
    label: "Depth",
    hint: "meters",
    value: likely.map(depth => meters_text(depth)) else "",
  }

  Form { purpose: :remove_marker, title: "Remove a depth marker", fields: [field] }
}

pub fn Form.depth(self, field: Size) -> Depth {
  measure.parse_depth(@fields[field].value)
    else fail Mistake { field, message: "Give a depth in meters, from 0 to 99999.999." }
}

pub fn Form.shape(self) -> Shape {
  length = measure.parse_length(@fields[0].value)
    else fail Mistake { field: 0, message: "Give a length in whole millimeters, such as 215." }
  rock = parse_rock(@fields[1].value) else fail Mistake { field: 1, message: "Name the rock." }
  a = End { rock, angle: @angle(2) }
  b = End { rock: parse_rock(@fields[3].value) else rock, angle: @angle(4) }
  Shape { length, a, b }
}

fn Form.angle(self, field: Size) -> Angle {
  measure.parse_angle(@fields[field].value)
    else fail Mistake { field, message: "Give an angle in whole degrees, from 0 to 90." }
}
