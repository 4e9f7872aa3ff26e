fn sandstone_over_shale() -> RockLog {
  var log = RockLog.new()
  log.record(Span { top: 1000, bottom: 2000 }, "shale")
  log.record(Span { top: 0, bottom: 1000 }, "sandstone")
  log
}

test "a new interval replaces the part of the log that it covers" {
  var log = sandstone_over_shale()
  log.record(Span { top: 400, bottom: 500 }, "coal")
  log.record(Span { top: 900, bottom: 1100 }, none)
  expect log.intervals.map(each => "{each.span.top}-{each.span.bottom} {each.rock}")
    == ["0-400 sandstone", "400-500 coal", "500-900 sandstone", "1100-2000 shale"]
}

test "a contact is found only if the missing length lets a join come within 10 mm of it" {
  join = [Sample { feature: :join("sandstone", "shale"), offset: 900 }]
  expect sandstone_over_shale().verdict(join, Positions.between(0, 89)) == :conflicts
  expect sandstone_over_shale().verdict(join, Positions.between(0, 90)) == :agrees
}

// With few depths and rocks, generated intervals often touch and overlap.
type Small = Int where 0 <= it <= 40
type Kind = coal | shale
data Entry { top: Small, length: Small, kind: Kind? }

// It's an end if there's no rock above it.
data Seen { above: Kind?, kind: Kind, offset: Small }

fn Seen.sample(self) -> Sample {
  feature: Feature = if @above is some(upper) {
    :join(upper.name, @kind.name)
  } else {
    :end(@kind.name)
  }

  Sample { feature, offset: @offset }
}

fn Seen.judged(self, model: Map<Int, Kind>, top: Int) -> Verdict {
  depth = top + @offset
  for near in depth - 10..=depth + 10 {
    if model.get(near) == @kind and (@above is none or model.get(near - 1) == @above) {
      return :agrees
    }
  }

  if (model.get(depth) else @kind) != @kind { return :conflicts }
  if @above is some(upper) and (model.get(depth - 1) else upper) != upper { return :conflicts }
  :unlogged
}

test "the log agrees with a model that has a rock for each millimeter" (
  entries: List<Entry>,
  seen: [Seen; 2],
  slack: Small,
) {
  var log = RockLog.new(), model = Map<Int, Kind>()
  for entry in entries {
    bottom = entry.top + entry.length + 1
    log.record(Span { top: entry.top, bottom }, entry.kind.map(kind => Rock("{kind.name}")))
    for depth in entry.top..bottom {
      if entry.kind is some(kind) { model[depth] = kind } else { _ = model.swap_remove(depth) }
    }
  }

  for depth in -1..83 { expect log.rock_at(depth) == model.get(depth)?.name }

  for count in 1..=2 {
    var expected = Verdict.conflicts
    for top in 0..=slack {
      verdicts = seen[..count].map(each => each.judged(model, top))
      if verdicts.all(verdict => verdict is :agrees) {
        expected = :agrees
        break
      }

      if not verdicts.has(:conflicts) { expected = :unlogged }
    }

    samples = seen[..count].map(each => each.sample())
    expect log.verdict(samples, Positions.between(0, slack)) == expected
  }
}
