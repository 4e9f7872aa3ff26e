import ./actions { Kind, Sketch }
import ./measure { Length }

// An end, with a rock as the curator might have typed it.
fn typed_end(name: Str, angle: Angle) -> End { End { rock: parse_rock(name) else "coal", angle } }

test "a correction that's left as it opened changes nothing" (
  length: Length,
  a: (Text, Angle),
  b: (Text, Angle),
  is_flipped: Bool,
) {
  shape = Shape { length, a: typed_end(a.0, a.1), b: typed_end(b.0, b.1) }
  expect correction(Piece { number: 1, shape, is_flipped }).shape() == shape
}

fn contact() -> Shape {
  Shape { length: 1215, a: End { rock: "coal", angle: 30 }, b: End { rock: "shale", angle: 60 } }
}

// Opens a correction, and types over the field that has this label.
fn retyped(label: Str, value: Str) -> Form {
  var form = correction(Piece { number: 1, shape: contact(), is_flipped: each(false, true) })
  edit field = form.fields.first_where(field => field.label == label) else panic("no such field")
  field.value = value
  form
}

test "each field corrects what its label says, and nothing else" {
  before = contact()
  (label, value, expected) = each(
    ("Length", "7", Shape { ..before, length: 7 }),
    ("End A rock", "Chalk", Shape { ..before, a: End { rock: "chalk", angle: 30 } }),
    ("End A angle", "7", Shape { ..before, a: End { rock: "coal", angle: 7 } }),
    ("End B rock", "Chalk", Shape { ..before, b: End { rock: "chalk", angle: 60 } }),
    ("End B rock", " ", Shape { ..before, b: End { rock: "coal", angle: 60 } }),
    ("End B angle", "7", Shape { ..before, b: End { rock: "shale", angle: 7 } }),
  )
  expect retyped(label, value).shape() == expected
}

test "a mistake names the field that it's in" {
  (label, value) =
    each(("Length", "0"), ("End A rock", " "), ("End A angle", "91"), ("End B angle", ""))
  form = retyped(label, value)
  _ = form.shape() catch mistake {
    expect form.fields[mistake.field].label == label
    return
  }

  panic("it was accepted")
}

test "a break's rock is the one that she typed, or else the only one that the piece has" (
  sketch: Sketch,
  typed: Kind?,
) {
  shape = sketch.shape()
  var form = breakage(Piece { number: 1, shape })
  for at, value in ["50", typed?.name else "", "40"] { form.fields[at].value = value }
  expect form.fields[1].hint.contains("blank") == (sketch.a == sketch.b)

  (_, face) = form.break_in(shape) catch mistake {
    expect typed is none and sketch.a != sketch.b and mistake.field == 1
    expect mistake.message.contains(sketch.a.name) and mistake.message.contains(sketch.b.name)
    return
  }

  if typed is some(kind) {
    expect face.rock == kind.rock()
  } else {
    expect face.rock == shape.a.rock and face.rock == shape.b.rock
  }
}

test "a depth that's filled in for her reads back exactly" (depth: Depth) {
  expect marker_removal(depth).depth(0) == depth and log_entry(depth).depth(0) == depth
  expect marker_correction(depth).depth(0) == depth
  expect log_entry(depth).logged() fails Mistake { field: 1, .. }
}
