// The original log, which says what rock was found at each depth when the core was drilled.
import ./measure { Depth }
import ./piece { Rock }
import ./positions { Positions, Stretch }

// A log is written to the centimeter, so an end or a join may be this many millimeters from where
// it's logged.
const allowance = 10

pub data Span { top: Depth, bottom: Depth } where top < bottom

pub data Interval { span: Span, rock: Rock }

// The log may have gaps, where it says nothing.
pub type RockLog { pub readonly intervals: List<Interval> = [] }
  // It never gives two rocks for one depth.
  claim every i in 0..@intervals.size {
    every j in i + 1..@intervals.size { @intervals[i].span.bottom <= @intervals[j].span.top }
  }

// Whether the log has this rock in the millimeter below this depth.
pub spec fn RockLog.shows(self, rock: Str, depth: Int) -> Bool {
  any each in @intervals {
    each.span.top <= depth < each.span.bottom and each.rock == rock
  }
}

// Whether it has some other rock there. In a gap, it neither shows a rock nor rules one out.
pub spec fn RockLog.rules_out(self, rock: Str, depth: Int) -> Bool {
  any each in @intervals {
    each.span.top <= depth < each.span.bottom and each.rock != rock
  }
}

pub fn RockLog.new() -> RockLog { RockLog {} }

// Rebuilds a log that was saved. It's none if the intervals overlap or are out of order.
pub fn RockLog.restore(take intervals: List<Interval>) -> RockLog? {
  claim if result is some(log) { log.intervals == intervals }
  claim every log: RockLog {
    if log.intervals == intervals { result is not none }
  }

  for i in 1..intervals.size {
    if intervals[i - 1].span.bottom > intervals[i].span.top { return none }
  }

  RockLog { intervals }
}

// Replaces whatever the log says about this span. With no rock, that leaves a gap.
pub fn RockLog.record(edit self, span: Span, rock: Rock?) {
  claim every depth: Depth {
    every name: Rock {
      @shows(name, depth)
        == if span.top <= depth < span.bottom {
          rock == name
        } else {
          (old self).shows(name, depth)
        }
    }
  }

  var intervals = @above(span.top).intervals
  if rock is some(named) { intervals.push(Interval { span, rock: named }) }
  intervals.append(@below(span.bottom).intervals)
  @intervals = intervals
}

// The part of the log that's above this depth.
fn RockLog.above(self, cut: Depth) -> RockLog {
  claim every each in result.intervals { each.span.bottom <= cut }
  claim every depth: Depth {
    every name: Rock {
      result.shows(name, depth) == (depth < cut and @shows(name, depth))
    }
  }

  intervals = @intervals.filter(each => each.span.top < cut).map(each => Interval {
    ..each,
    span: Span { top: each.span.top, bottom: min(each.span.bottom, cut) },
  })

  RockLog { intervals }
}

// The part that's below it.
fn RockLog.below(self, cut: Depth) -> RockLog {
  claim every each in result.intervals { each.span.top >= cut }
  claim every depth: Depth {
    every name: Rock {
      result.shows(name, depth) == (depth >= cut and @shows(name, depth))
    }
  }

  intervals = @intervals.filter(each => each.span.bottom > cut).map(each => Interval {
    ..each,
    span: Span { top: max(each.span.top, cut), bottom: each.span.bottom },
  })

  RockLog { intervals }
}

// The rock in the millimeter below this depth.
pub fn RockLog.rock_at(self, depth: Int) -> Str? {
  claim if result is some(rock) {
    @shows(rock, depth) and not @rules_out(rock, depth)
  } else {
    every each in @intervals { not each.span.top <= depth < each.span.bottom }
  }

  interval = try @interval_from(depth)
  if interval.span.top <= depth { interval.rock } else { none }
}

// The interval at this depth, or else the next one down.
fn RockLog.interval_from(self, depth: Int) -> read Interval? {
  @intervals.get(@intervals.partition_point(each => each.span.bottom <= depth))
}

// `unlogged` means that the log doesn't confirm the rocks, but has a gap where they could be.
pub type Verdict = agrees | unlogged | conflicts

// What's seen in the core: the rock at a piece's end, or the upper and lower rocks at a join.
pub type Feature = end(Str) | join(Str, Str)

// Whether the log has a feature at this very depth. An end is the millimeter below its depth, and a
// join has a millimeter on each side.
pub spec fn RockLog.has(self, feature: Feature, depth: Int) -> Bool {
  match feature {
    :end(rock) => @shows(rock, depth)
    :join(upper, lower) => @shows(upper, depth - 1) and @shows(lower, depth)
  }
}

// Whether it has another rock there.
pub spec fn RockLog.has_other(self, feature: Feature, depth: Int) -> Bool {
  match feature {
    :end(rock) => @rules_out(rock, depth)
    :join(upper, lower) => @rules_out(upper, depth - 1) or @rules_out(lower, depth)
  }
}

// Each end and each join is allowed 10 mm either way.
pub spec fn RockLog.agrees(self, feature: Feature, depth: Int) -> Bool {
  any near in depth - 10..=depth + 10 { @has(feature, near) }
}

// One that doesn't agree is judged at its very depth.
pub spec fn RockLog.conflicts(self, feature: Feature, depth: Int) -> Bool {
  not @agrees(feature, depth) and @has_other(feature, depth)
}

// A feature, and how far it is below the top of the core that it's part of.
pub data Sample { feature: Feature, offset: Int }

// What each sample has to do, for a position to be kept.
type Demand = agree | not_conflict

spec fn RockLog.meets(self, demand: Demand, sample: Sample, top: Int) -> Bool {
  match demand {
    :agree => @agrees(sample.feature, top + sample.offset)
    :not_conflict => not @conflicts(sample.feature, top + sample.offset)
  }
}

// Compares the log with samples that lie at one position together, which is any of `tops`. The best
// position decides.
pub fn RockLog.verdict(self, samples: [Sample], tops: Positions) -> Verdict {
  claim (result is :agrees) == any top: Int {
    tops.has(top) and every each in samples { @agrees(each.feature, top + each.offset) }
  }

  claim (result is :conflicts) == every top: Int {
    if tops.has(top) {
      any each in samples { @conflicts(each.feature, top + each.offset) }
    }
  }

  if not @keep(:agree, samples, tops).is_empty() {
    :agrees
  } else if not @keep(:not_conflict, samples, tops).is_empty() {
    :unlogged
  } else {
    :conflicts
  }
}

// The positions at which a sample doesn't conflict with the log.
pub fn RockLog.without_conflicts(self, sample: Sample, tops: Positions) -> Positions {
  claim every top: Int {
    result.has(top) == (tops.has(top) and not @conflicts(sample.feature, top + sample.offset))
  }

  @narrow(:not_conflict, sample, tops)
}

// The positions at which every sample meets the demand.
fn RockLog.keep(self, demand: Demand, samples: [Sample], tops: Positions) -> Positions {
  claim every top: Int {
    result.has(top) == (tops.has(top) and every each in samples { @meets(demand, each, top) })
  }

  var kept = copy tops
  for sample in samples { kept = @narrow(demand, sample, kept) }

  kept
}

fn RockLog.narrow(self, demand: Demand, sample: Sample, tops: Positions) -> Positions {
  claim every top: Int {
    result.has(top) == (tops.has(top) and @meets(demand, sample, top))
  }

  var kept = Positions.new()
  for stretch in tops.stretches { @scan(demand, sample, stretch, edit kept) }

  kept
}

// Adds the positions in a stretch that meet the demand. It reads the log a bed at a time, from just
// above the stretch to just below it.
fn RockLog.scan(self, demand: Demand, sample: Sample, tops: Stretch, edit kept: Positions) {
  claim every top: Int {
    kept.has(top)
      == ((old kept).has(top) or (tops.first <= top <= tops.last and @meets(demand, sample, top)))
  }

  (feature, offset) = (sample.feature, sample.offset)
  end = tops.last + offset + allowance
  var depth = tops.first + offset - allowance
  while depth <= end {
    invariant every top: Int {
      kept.has(top)
        == ((old kept).has(top)
          or (tops.first <= top <= tops.last
            and @meets_above(depth, demand, feature, top + offset)))
    }

    reading = @read_feature(feature, depth, end)
    (first, last) = (depth - offset, reading.last - offset)
    if reading.verdict is :agrees {
      kept.add(max(first - allowance, tops.first), min(last + allowance, tops.last))
    } else if reading.verdict is :unlogged and demand is :not_conflict {
      kept.add(max(first, tops.first), min(last, tops.last))
    }

    depth = reading.last + 1
  }
}

// Whether what the log has above `limit` is enough for a feature to meet the demand at this depth.
spec fn RockLog.meets_above(
  self,
  limit: Int,
  demand: Demand,
  feature: Feature,
  depth: Int,
) -> Bool {
  (any near in depth - 10..=depth + 10 { near < limit and @has(feature, near) })
    or (demand is :not_conflict and depth < limit and not @has_other(feature, depth))
}

// What the log says at a depth with no allowance, and the last depth down to which that holds.
data Reading { verdict: Verdict, last: Int }

fn RockLog.read_feature(self, feature: Feature, depth: Int, end: Int) -> Reading {
  require depth <= end

  claim depth <= result.last <= end
  claim every at in depth..=result.last {
    @has(feature, at) == (result.verdict is :agrees)
      and @has_other(feature, at) == (result.verdict is :conflicts)
  }

  match feature {
    :end(rock) => @read_rock(rock, depth, end)
    :join(upper, lower) => {
      (above, below) = (@read_rock(upper, depth - 1, end - 1), @read_rock(lower, depth, end))
      Reading { verdict: both(above.verdict, below.verdict), last: min(above.last + 1, below.last) }
    }
  }
}

fn RockLog.read_rock(self, rock: Str, depth: Int, end: Int) -> Reading {
  require depth <= end

  claim depth <= result.last <= end
  claim every at in depth..=result.last {
    @shows(rock, at) == (result.verdict is :agrees)
      and @rules_out(rock, at) == (result.verdict is :conflicts)
  }

  interval = @interval_from(depth) else return Reading { verdict: :unlogged, last: end }
  if depth < interval.span.top {
    return Reading { verdict: :unlogged, last: min(interval.span.top - 1, end) }
  }

  verdict: Verdict = if interval.rock == rock { :agrees } else { :conflicts }
  Reading { verdict, last: min(interval.span.bottom - 1, end) }
}

table both(upper: Verdict, lower: Verdict) -> Verdict {
  :conflicts | _          => :conflicts
  _          | :conflicts => :conflicts
  :agrees    | :agrees    => :agrees
  _          | _          => :unlogged
}
