// How rocks and grades are drawn. The grades and the first seven rocks differ even without color.
import extra/tui { Color, Run, Style }
import ./grade { Grade }
import ./restoration { Restoration }

// The two lists differ in size, so that 56 rocks can be told apart.
const patterns: List<Text> = [":", "≡", "+", "░", "o", "v", "#"]
const colors: List<u8> = [179, 109, 174, 144, 140, 108, 173, 250]

pub type Palette { rocks: Map<Text, Size> }

// Rocks are taken in the order of the pieces' numbers, so that moving a piece changes no colors.
pub fn Palette.new(work: Restoration) -> Palette {
  var rocks = Map<Text, Size>()
  pieces = work.tray.pieces().sorted_by(piece => piece.number)
  names = work.log.intervals.map(interval => interval.rock)
    + pieces.flat_map(piece => [piece.shape.a.rock, piece.shape.b.rock])
  for name in names {
    if not rocks.has(name) { rocks[name] = rocks.size }
  }

  Palette { rocks }
}

fn Palette.position(self, rock: Str) -> Size {
  @rocks.get(rock) else panic("the palette has every rock in the tray and the log")
}

fn Palette.color(self, rock: Str) -> Color { :numbered(colors[@position(rock) % colors.size]) }

pub fn Palette.style(self, rock: Str) -> Style {
  Style { color: :numbered(16), background: @color(rock) }
}

pub fn Palette.fill(self, rock: Str, width: Size) -> Run {
  Run { text: patterns[@position(rock) % patterns.size].repeat(width), style: @style(rock) }
}

pub fn Palette.log_mark(self, rock: Str) -> Run {
  Run { ..@fill(rock, 1), style: Style { color: @color(rock) } }
}

pub fn Palette.legend(self) -> List<Run> {
  @rocks.keys().flat_map(rock => [@fill(rock, 2), Run { text: " {rock}  " }])
}

pub const conflict_style = Style { color: :red, bold: true }

pub fn grade_mark(grade: Grade) -> Run {
  match grade {
    :good => Run { text: "✓", style: Style { color: :green, bold: true } }
    :fair => Run { text: "~", style: Style { color: :cyan, bold: true } }
    :weak => Run { text: "?", style: Style { color: :yellow, bold: true } }
    :poor => Run { text: "✗", style: conflict_style }
  }
}
