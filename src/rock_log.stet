// The original log, which says what rock was found at each depth when the core was drilled.
import ./measure { Depth }
import ./piece { Rock }

pub data Span { top: Depth, bottom: Depth } where top < bottom

pub data Interval { span: Span, rock: Rock }

// The log may have gaps, where it says nothing.
pub type RockLog { pub readonly intervals: List<Interval> = [] }
  // It never gives two rocks for one depth.
  claim every i in 0..@intervals.size {
    every j in i + 1..@intervals.size { @intervals[i].span.bottom <= @intervals[j].span.top }
  }

// Whether the log has this rock in the millimeter below this depth.
pub spec fn RockLog.shows(self, rock: Str, depth: Int) -> Bool {
  any each in @intervals {
    each.span.top <= depth < each.span.bottom and each.rock == rock
  }
}

// Whether it has some other rock there. In a gap, it neither shows a rock nor rules one out.
pub spec fn RockLog.rules_out(self, rock: Str, depth: Int) -> Bool {
  any each in @intervals {
    each.span.top <= depth < each.span.bottom and each.rock != rock
  }
}

pub fn RockLog.new() -> RockLog { RockLog {} }

// Rebuilds a log that was saved. It's none if the intervals overlap or are out of order.
pub fn RockLog.restore(take intervals: List<Interval>) -> RockLog? {
  claim if result is some(log) { log.intervals == intervals }
  claim every log: RockLog {
    if log.intervals == intervals { result is not none }
  }

  for i in 1..intervals.size {
    if intervals[i - 1].span.bottom > intervals[i].span.top { return none }
  }

  RockLog { intervals }
}

// Replaces whatever the log says about this span. With no rock, that leaves a gap.
pub fn RockLog.record(edit self, span: Span, rock: Rock?) {
  claim every depth: Depth {
    every name: Rock {
      @shows(name, depth)
        == if span.top <= depth < span.bottom {
          rock == name
        } else {
          (old self).shows(name, depth)
        }
    }
  }

  var intervals = @above(span.top).intervals
  if rock is some(named) { intervals.push(Interval { span, rock: named }) }
  intervals.append(@below(span.bottom).intervals)
  @intervals = intervals
}

// The part of the log that's above this depth.
fn RockLog.above(self, cut: Depth) -> RockLog {
  claim every each in result.intervals { each.span.bottom <= cut }
  claim every depth: Depth {
    every name: Rock {
      result.shows(name, depth) == (depth < cut and @shows(name, depth))
    }
  }

  intervals = @intervals.filter(each => each.span.top < cut).map(each => Interval {
    ..each,
    span: Span { top: each.span.top, bottom: min(each.span.bottom, cut) },
  })

  RockLog { intervals }
}

// The part that's below it.
fn RockLog.below(self, cut: Depth) -> RockLog {
  claim every each in result.intervals { each.span.top >= cut }
  claim every depth: Depth {
    every name: Rock {
      result.shows(name, depth) == (depth >= cut and @shows(name, depth))
    }
  }

  intervals = @intervals.filter(each => each.span.bottom > cut).map(each => Interval {
    ..each,
    span: Span { top: max(each.span.top, cut), bottom: each.span.bottom },
  })

  RockLog { intervals }
}

// The rock in the millimeter below this depth.
pub fn RockLog.rock_at(self, depth: Int) -> Str? {
  claim if result is some(rock) {
    @shows(rock, depth) and not @rules_out(rock, depth)
  } else {
    every each in @intervals { not each.span.top <= depth < each.span.bottom }
  }

  interval = try @intervals.get(@intervals.partition_point(each => each.span.bottom <= depth))
  if interval.span.top <= depth { interval.rock } else { none }
}

// `unlogged` means that the log doesn't confirm the rocks, but has a gap where they could be.
pub type Verdict = agrees | unlogged | conflicts

// A rock that's seen in the core, and the shallowest millimeter that it could be in.
pub data Sample { rock: Str, depth: Int }

// Compares the log with two samples that can slide down together by up to `slack`. The best
// position decides.
pub fn RockLog.verdict(self, upper: Sample, lower: Sample, slack: Size) -> Verdict {
  // The answer only changes where a sample crosses the edge of an interval.
  var shifts: List<Int> = [0]
  for interval in @intervals {
    for edge in [interval.span.top, interval.span.bottom] {
      for shift in [edge - upper.depth, edge - lower.depth] {
        if 0 < shift <= slack { shifts.push(shift) }
      }
    }
  }

  verdicts = shifts.map(shift => both(@compare(upper, shift), @compare(lower, shift)))
  if verdicts.has(:agrees) {
    :agrees
  } else if verdicts.has(:unlogged) {
    :unlogged
  } else {
    :conflicts
  }
}

fn RockLog.compare(self, sample: Sample, shift: Int) -> Verdict {
  logged = @rock_at(sample.depth + shift) else return :unlogged
  if logged == sample.rock { :agrees } else { :conflicts }
}

table both(upper: Verdict, lower: Verdict) -> Verdict {
  :conflicts | _          => :conflicts
  _          | :conflicts => :conflicts
  :agrees    | :agrees    => :agrees
  _          | _          => :unlogged
}
