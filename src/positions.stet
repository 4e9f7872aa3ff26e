// A set of depths at which something could lie.

// From one depth to another, including both.
pub data Stretch { first: Int, last: Int }

pub type Positions { pub readonly stretches: List<Stretch> = [] }
  claim every each in @stretches { each.first <= each.last }

pub spec fn Positions.has(self, depth: Int) -> Bool {
  any each in @stretches { each.first <= depth <= each.last }
}

pub fn Positions.new() -> Positions { Positions {} }

pub fn Positions.between(first: Int, last: Int) -> Positions {
  claim every depth: Int { result.has(depth) == (first <= depth <= last) }

  var positions = Positions.new()
  positions.add(first, last)
  positions
}

pub fn Positions.is_empty(self) -> Bool {
  claim result == every depth: Int { not @has(depth) }

  prove if @stretches.size > 0 { @has(@stretches[0].first) }
  @stretches.is_empty()
}

// A stretch is merged with the last ones that it touches, so a set that's built from the top down
// has no depth twice.
pub fn Positions.add(edit self, first: Int, last: Int) {
  claim every depth: Int {
    @has(depth) == ((old self).has(depth) or first <= depth <= last)
  }

  if first > last { return }

  var added = Stretch { first, last }
  while @stretches.last() is some(end)
      and end.first <= added.last + 1
      and added.first <= end.last + 1 {
    added = Stretch { first: min(added.first, end.first), last: max(added.last, end.last) }
    _ = @stretches.pop()
  }

  @stretches.push(added)
}

test "stretches that touch become one, and an empty one adds nothing" {
  var positions = Positions.between(0, 1)
  for (first, last) in [(3, 3), (5, 6), (8, 7)] { positions.add(first, last) }
  expect positions.stretches.size == 3
  positions.add(2, 4)
  expect positions == Positions.between(0, 6)
}
