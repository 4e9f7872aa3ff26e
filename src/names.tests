// A rock's name is read the same way wherever it comes in.
import ./app { App }
import ./piece { Rock }
import ./report
import ./restoration { Restoration }
import ./samples { cut, one_run }
import ./screens { escape, paste, press }
import ./tray_file { Damaged }

fn is_control(char: Char) -> Bool { char is '\u{0}'..='\u{1f}' | '\u{7f}'..='\u{9f}' }

// All of Unicode's control characters and white space.
fn spacers() -> List<Text> {
  ranges = [(0, 0x20), (0x7f, 0xa0), (0x2000, 0x200a), (0x2028, 0x2029)]
  codes = ranges.flat_map(((first, last)) => List.filled_by(last - first + 1, i => first + i))
    + [0x1680, 0x202f, 0x205f, 0x3000]
  codes.map(code => "{Char.of(u32(code)) else panic("each is a character")}")
}

// One piece in a run that's logged all the way.
fn all_of(rock: Rock) -> Restoration { one_run(11_000, [(rock, 11_000)], [cut(300, rock, rock)]) }

fn rocks_in(work: Restoration) -> Set<Text> {
  ends = work.tray.pieces().flat_map(piece => [piece.shape.a.rock, piece.shape.b.rock])
  Set.of(ends.map(rock => Text(rock)) + work.log.intervals.map(each => Text(each.rock)))
}

// Pastes a name in every field that takes a rock, in a tray that has only the rock `known`.
fn pasted_everywhere(name: Str, known: Rock) -> App {
  rock = paste(name)
  var app = App { work: all_of(known) }
  forms: List<Text> = [
    "e\x15299\r\x15{rock}\r\r\x15{rock}\r\r",
    "s100\r{rock}\r40\r",
    "a200\r{rock}\r40\r{rock}\r40\r",
    "l\x1510\r10.5\r{rock}\r",
  ]
  for keys in forms { _ = press(edit app, keys + escape, size: (20, 6)) }
  app
}

fn expect_read_as(name: Rock, rock: Rock) {
  app = pasted_everywhere(name, rock)
  expect app.past.size == 4 and rocks_in(app.work) == Set.of([Text(rock)])
  expect tray_file.decode(tray_file.encode(all_of(name))) == all_of(rock)
}

test "any white space or control character parts two words, and is dropped at either end" {
  spacer = each(spacers())
  expect_read_as("{spacer}red{spacer}shale{spacer}", "red shale")
}

type Word = red | shale | grey | x
type Gap = List<u8> where 1 <= it.size <= 3
type Words = List<(Word, Gap)> where 1 <= it.size <= 4

test "names that differ only in how their words are spaced are one rock" (words: Words) {
  all = spacers()
  spaced = words.map(((word, gap)) => word.name + gap.map(at => all[at % all.size]).join(""))
  expect_read_as(spaced.join(""), words.map(((word, _)) => word.name).join(" "))
}

test "a name with no words is treated as a blank one" {
  name = each(spacers()).repeat(each(1, 2))
  expect pasted_everywhere(name, "coal").work == pasted_everywhere("", "coal").work
  expect tray_file.decode(tray_file.encode(all_of(name))) fails Damaged { .. }
}

test "no name in the CSV has a control character" (before: Text, code: u8, after: Text) {
  name: Rock = "a{before}{Char(code)}{after}"
  csv = report.to_csv(tray_file.decode(tray_file.encode(all_of(name))))

  // The heading, the piece and the missing length each end in a newline.
  expect csv.char_list().filter(is_control) == ['\n', '\n', '\n']
}
