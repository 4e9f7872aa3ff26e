fn sandstone_over_shale() -> RockLog {
  var log = RockLog.new()
  log.record(Span { top: 1000, bottom: 2000 }, "shale")
  log.record(Span { top: 0, bottom: 1000 }, "sandstone")
  log
}

test "a new interval replaces the part of the log that it covers" {
  var log = sandstone_over_shale()
  log.record(Span { top: 400, bottom: 500 }, "coal")
  log.record(Span { top: 900, bottom: 1100 }, none)
  expect log.intervals.map(each => "{each.span.top}-{each.span.bottom} {each.rock}")
    == ["0-400 sandstone", "400-500 coal", "500-900 sandstone", "1100-2000 shale"]
}

test "a contact is found only if the missing length lets the samples reach it" {
  (upper, lower) = (Sample { rock: "sandstone", depth: 899 }, Sample { rock: "shale", depth: 900 })
  expect sandstone_over_shale().verdict(upper, lower, 99) == :conflicts
  expect sandstone_over_shale().verdict(upper, lower, 100) == :agrees
}

// With few depths and rocks, generated intervals often touch and overlap.
type Small = Int where 0 <= it <= 12
type Kind = coal | shale
data Entry { top: Small, length: Small, kind: Kind? }

test "the log agrees with a model that has a rock for each millimeter" (
  entries: List<Entry>,
  upper: (Kind, Small),
  lower: (Kind, Small),
  slack: Small,
) {
  var log = RockLog.new(), model = Map<Int, Kind>()
  for entry in entries {
    bottom = entry.top + entry.length + 1
    log.record(Span { top: entry.top, bottom }, entry.kind.map(kind => Rock("{kind.name}")))
    for depth in entry.top..bottom {
      if entry.kind is some(kind) { model[depth] = kind } else { _ = model.swap_remove(depth) }
    }
  }

  for depth in -1..27 { expect log.rock_at(depth) == model.get(depth)?.name }

  var expected = Verdict.conflicts
  for shift in 0..=slack {
    (first, second) = (model.get(upper.1 + shift), model.get(lower.1 + shift))
    if first == upper.0 and second == lower.0 {
      expected = :agrees
      break
    }

    if (first else upper.0) == upper.0 and (second else lower.0) == lower.0 { expected = :unlogged }
  }

  upper_sample = Sample { rock: upper.0.name, depth: upper.1 }
  lower_sample = Sample { rock: lower.0.name, depth: lower.1 }
  expect log.verdict(upper_sample, lower_sample, slack) == expected
}
