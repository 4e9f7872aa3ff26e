// The original log, which says what rock was found at each depth when the core was drilled.
import ./measure { Depth }
import ./piece { Rock }

pub data Span { top: Depth, bottom: Depth } where top < bottom

pub data Interval { span: Span, rock: Rock }

// The log may have gaps, where it says nothing.
pub type RockLog { pub readonly intervals: List<Interval> = [] }
  // It never gives two rocks for one depth.
  claim every i in 0..@intervals.size {
    every j in i + 1..@intervals.size { @intervals[i].span.bottom <= @intervals[j].span.top }
  }

// Whether the log has this rock in the millimeter below this depth.
pub spec fn RockLog.shows(self, rock: Str, depth: Int) -> Bool {
  any each in @intervals {
    each.span.top <= depth < each.span.bottom and each.rock == rock
  }
}

// Whether it has some other rock there. In a gap, it neither shows a rock nor rules one out.
pub spec fn RockLog.rules_out(self, rock: Str, depth: Int) -> Bool {
  any each in @intervals {
    each.span.top <= depth < each.span.bottom and each.rock != rock
  }
}

pub fn RockLog.new() -> RockLog { RockLog {} }

// Rebuilds a log that was saved. It's none if the intervals overlap or are out of order.
pub fn RockLog.restore(take intervals: List<Interval>) -> RockLog? {
  claim if result is some(log) { log.intervals == intervals }
  claim every log: RockLog {
    if log.intervals == intervals { result is not none }
  }

  for i in 1..intervals.size {
    if intervals[i - 1].span.bottom > intervals[i].span.top { return none }
  }

  RockLog { intervals }
}

// Replaces whatever the log says about this span. With no rock, that leaves a gap.
pub fn RockLog.record(edit self, span: Span, rock: Rock?) {
  claim every depth: Depth {
    every name: Rock {
      @shows(name, depth)
        == if span.top <= depth < span.bottom {
          rock == name
        } else {
          (old self).shows(name, depth)
        }
    }
  }

  var intervals = @above(span.top).intervals
  if rock is some(named) { intervals.push(Interval { span, rock: named }) }
  intervals.append(@below(span.bottom).intervals)
  @intervals = intervals
}

// The part of the log that's above this depth.
fn RockLog.above(self, cut: Depth) -> RockLog {
  claim every each in result.intervals { each.span.bottom <= cut }
  claim every depth: Depth {
    every name: Rock {
      result.shows(name, depth) == (depth < cut and @shows(name, depth))
    }
  }

  intervals = @intervals.filter(each => each.span.top < cut).map(each => Interval {
    ..each,
    span: Span { top: each.span.top, bottom: min(each.span.bottom, cut) },
  })

  RockLog { intervals }
}

// The part that's below it.
fn RockLog.below(self, cut: Depth) -> RockLog {
  claim every each in result.intervals { each.span.top >= cut }
  claim every depth: Depth {
    every name: Rock {
      result.shows(name, depth) == (depth >= cut and @shows(name, depth))
    }
  }

  intervals = @intervals.filter(each => each.span.bottom > cut).map(each => Interval {
    ..each,
    span: Span { top: max(each.span.top, cut), bottom: each.span.bottom },
  })

  RockLog { intervals }
}

// The rock in the millimeter below this depth.
pub fn RockLog.rock_at(self, depth: Int) -> Str? {
  claim if result is some(rock) {
    @shows(rock, depth) and not @rules_out(rock, depth)
  } else {
    every each in @intervals { not each.span.top <= depth < each.span.bottom }
  }

  interval = try @intervals.get(@intervals.partition_point(each => each.span.bottom <= depth))
  if interval.span.top <= depth { interval.rock } else { none }
}

// `unlogged` means that the log doesn't confirm the rocks, but has a gap where they could be.
pub type Verdict = agrees | unlogged | conflicts

// What's seen in the core: the rock at a piece's end, or the upper and lower rocks at a join.
pub type Feature = end(Str) | join(Str, Str)

// Whether the log has a feature at this very depth. An end is the millimeter below its depth, and a
// join has a millimeter on each side.
pub spec fn RockLog.has(self, feature: Feature, depth: Int) -> Bool {
  match feature {
    :end(rock) => @shows(rock, depth)
    :join(upper, lower) => @shows(upper, depth - 1) and @shows(lower, depth)
  }
}

// Whether it has another rock there.
pub spec fn RockLog.has_other(self, feature: Feature, depth: Int) -> Bool {
  match feature {
    :end(rock) => @rules_out(rock, depth)
    :join(upper, lower) => @rules_out(upper, depth - 1) or @rules_out(lower, depth)
  }
}

pub spec fn RockLog.agrees(self, feature: Feature, depth: Int) -> Bool {
  any near in depth - 10..=depth + 10 { @has(feature, near) }
}

pub spec fn RockLog.conflicts(self, feature: Feature, depth: Int) -> Bool {
  not @agrees(feature, depth) and @has_other(feature, depth)
}

// A rock that's seen in the core, and the shallowest millimeter that it could be in.
pub data Sample { rock: Str, depth: Int }

// What the log says of two samples that have both slid down by `shift`.
pub spec fn RockLog.verdict_at(self, upper: Sample, lower: Sample, shift: Int) -> Verdict {
  (first, second) = (upper.depth + shift, lower.depth + shift)
  if @shows(upper.rock, first) and @shows(lower.rock, second) {
    :agrees
  } else if @rules_out(upper.rock, first) or @rules_out(lower.rock, second) {
    :conflicts
  } else {
    :unlogged
  }
}

// Compares the log with two samples that can slide down together by up to `slack`. The best
// position decides.
pub fn RockLog.verdict(self, upper: Sample, lower: Sample, slack: Size) -> Verdict {
  claim (result is :agrees)
    == any shift in 0..=slack { @verdict_at(upper, lower, shift) is :agrees }
  claim (result is :conflicts)
    == every shift in 0..=slack { @verdict_at(upper, lower, shift) is :conflicts }

  shifts = @shifts_to_try(upper, lower, slack)
  verdicts = shifts.map(shift => @compare_both(upper, lower, shift))
  if verdicts.has(:agrees) {
    :agrees
  } else if verdicts.has(:unlogged) {
    :unlogged
  } else {
    :conflicts
  }
}

spec fn has_edge(intervals: [Interval], depth: Int) -> Bool {
  any each in intervals { each.span.top == depth or each.span.bottom == depth }
}

// A few shifts that between them give every answer, since that only changes where a sample crosses
// the edge of an interval.
fn RockLog.shifts_to_try(self, upper: Sample, lower: Sample, slack: Size) -> List<Int> {
  claim every shift in result { 0 <= shift <= slack }
  claim every shift in 0..=slack {
    any tried in result {
      @verdict_at(upper, lower, tried) == @verdict_at(upper, lower, shift)
    }
  }

  var shifts: List<Int> = [0]
  for at, interval in @intervals {
    invariant every shift in 1..=slack {
      if has_edge(@intervals[..at], upper.depth + shift)
          or has_edge(@intervals[..at], lower.depth + shift) {
        shifts.has(shift)
      }
    }

    for edge in [interval.span.top, interval.span.bottom] {
      for shift in [edge - upper.depth, edge - lower.depth] {
        if 0 < shift <= slack { shifts.push(shift) }
      }
    }
  }

  // Any other shift gives the same answer as the last crossing before it.
  prove every shift in 0..=slack { shifts.has(@last_crossing(upper, lower, shift)) }
  shifts
}

// The last shift, up to this one, at which a sample crossed an edge.
spec fn RockLog.last_crossing(self, upper: Sample, lower: Sample, shift: Int) -> Int {
  decreases shift
  claim if shift >= 0 {
    0 <= result <= shift and @verdict_at(upper, lower, result) == @verdict_at(upper, lower, shift)
  }

  claim result == 0
    or has_edge(@intervals, upper.depth + result)
    or has_edge(@intervals, lower.depth + result)

  if shift <= 0 { return 0 }
  if has_edge(@intervals, upper.depth + shift) or has_edge(@intervals, lower.depth + shift) {
    return shift
  }

  @last_crossing(upper, lower, shift - 1)
}

fn RockLog.compare_both(self, upper: Sample, lower: Sample, shift: Int) -> Verdict {
  claim result == @verdict_at(upper, lower, shift)

  both(@compare(upper, shift), @compare(lower, shift))
}

fn RockLog.compare(self, sample: Sample, shift: Int) -> Verdict {
  claim (result is :agrees) == @shows(sample.rock, sample.depth + shift)
  claim (result is :conflicts) == @rules_out(sample.rock, sample.depth + shift)

  logged = @rock_at(sample.depth + shift) else return :unlogged
  if logged == sample.rock { :agrees } else { :conflicts }
}

table both(upper: Verdict, lower: Verdict) -> Verdict {
  :conflicts | _          => :conflicts
  _          | :conflicts => :conflicts
  :agrees    | :agrees    => :agrees
  _          | _          => :unlogged
}
