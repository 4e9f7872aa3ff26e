// These tests run the real main on a fake terminal. Time is simulated, so waiting takes no time.
import sockets { FakeSignals }
import system { FakeDisk, FakeEnv, FakeLog, FakeStdin, FakeStdout }
import tasks
import unix { FakeTerminal }
import extra/tui
import ./restoration { Restoration }
import ./samples { brittle, cut, layout, one_run, shape_of, spill, worked_example }

with Env = FakeEnv { vars: Map(), arguments: ["tray.json"] },
  Fs, Disk, FileInfo, FileControl = FakeDisk.new(),
  Log = FakeLog.new(),
  Signals = FakeSignals.new(),
  Stdin = FakeStdin { input: [], stays_open: true },
  Stdout, Console = FakeStdout.new(),
  Terminal = FakeTerminal.new()

const add_piece = "a215\rshale\r35\r\r90\r\x1b"

fn saved_layout() -> Text { layout(storage.open("tray.json").0.tray) }

// The tray that was printed because it couldn't be saved.
fn printed_work() -> Restoration {
  tray_file.decode(Stdout.out[Stdout.out.find_bytes("\{\n") else 0..])
}

// What the terminal shows now.
fn frame() -> tui.Frame {
  var pane = tui.Pane.new(80, 24, 0)
  _ = pane.push(Stdout.out)
  pane.frame(0)
}

fn screen() -> Text { frame().text() }

test "the work is saved, and the next run carries on from it" {
  run_as_written()  // If the q were lost, the program would rightly keep running.
  Stdin.after(1s, add_piece)
  Stdin.after(1100ms, "q")
  expect main() == 0 and Terminal.mode is :normal
  expect saved_layout() == "1"

  Stdin.after(1s, add_piece)
  Stdin.after(1100ms, "q")
  expect main() == 0 and saved_layout() == "1 2"
}

test "a piece that was broken is still broken in the next run" {
  run_as_written()
  Fs.files["tray.json"] = tray_file.encode(brittle()).into_bytes()
  Stdin.after(1s, "g2\rs150\rshale\r55\rurq")
  expect main() == 0 and saved_layout() == "1 2=5 | 3 4"

  Stdin.after(1s, "g5\rfq")
  expect main() == 0 and saved_layout() == "1 5'=2' | 3 4"
  expect storage.open("tray.json").0.tray.pieces()[1..3].map(piece => piece.shape)
    == [shape_of(250, ("shale", 55), ("coal", 70)), shape_of(150, ("shale", 41), ("shale", 55))]
}

test "Ctrl-C saves, but isn't a success" {
  run_as_written()
  Stdin.after(1s, add_piece)
  Stdin.after(1100ms, "\x03")
  expect main() == 130 and saved_layout() == "1"
}

test "SIGTERM saves the last change, and puts the terminal back" {
  run_as_written()
  Stdin.after(1s, add_piece)
  Signals.after(1010ms, :term)
  _ = main()
  expect Terminal.mode is :normal and Signals.exit_signal == :term
  expect saved_layout() == "1"
}

test "work that can't be saved is flagged, and printed at the end" {
  run_as_written()
  Fs.free_bytes = 0
  Stdin.after(1s, add_piece)
  Stdin.after(2s, "q")
  expect main() == 1
  expect Stdout.out.contains("NOT SAVED") and Stdout.out.contains(`"length_mm": 215`)
}

test "a save that fails is tried again with no key pressed, and its warning then goes" {
  run_as_written()
  Fs.free_bytes = 0
  Stdin.after(1s, add_piece)
  Stdin.after(5s, "q")
  (exit_code, _) = tasks.all(
    () => main(),
    () => {
      _ = tasks.sleep(2s)
      expect screen().contains("NOT SAVED")
      Fs.free_bytes = 1_000_000
      _ = tasks.sleep(2s)
      expect saved_layout() == "1" and not screen().contains("NOT SAVED")
    },
  )

  expect exit_code == 0
}

test "if another program changes the file, both its contents and her work are kept" {
  run_as_written()
  Fs.files["tray.json"] = tray_file.encode(worked_example()).into_bytes()
  Stdin.after(2s, "f")
  Stdin.after(3s, "q")
  (exit_code, _) = tasks.all(
    () => main(),
    () => {
      _ = tasks.sleep(1s)
      Fs.files["tray.json"] = copy "shopping list".bytes
    },
  )

  expect exit_code == 1 and Fs.files["tray.json"] == "shopping list"
  expect Log.lines.any(line => line.contains("another program has changed the file"))
  expect layout(printed_work().tray) == "1' 2 3 | 4 | 5"
}

// She adds a piece, which is saved. Then `meddle` runs, and she quits with no further change.
fn quit_after(meddle: fn()) -> u8 {
  Stdin.after(1s, add_piece)
  Stdin.after(3s, "q")
  (exit_code, _) = tasks.all(
    () => main(),
    () => {
      _ = tasks.sleep(2s)
      expect saved_layout() == "1"
      meddle()
    },
  )

  exit_code
}

test "if the file is removed after her last change, quitting saves it again" {
  run_as_written()
  expect quit_after(() => _ = Fs.files.swap_remove("tray.json")) == 0
  expect saved_layout() == "1"
}

test "if the file is replaced after her last change, quitting prints her work" {
  run_as_written()
  theirs = each(tray_file.encode(worked_example()), "\{\n  \"markers_")
  expect quit_after(() => Fs.files["tray.json"] = copy theirs.bytes) == 1
  expect Fs.files["tray.json"] == theirs and layout(printed_work().tray) == "1"
}

// What she does, and what happens to her file meanwhile.
type Event = add | pause | remove_file | replace_file | fill_disk | free_disk
type Events = List<Event> where it.size <= 10
type Exit = quit | ctrl_c | sigterm

// A pause is long enough for a save. The other events follow each other before there can be one.
fn Event.duration(self) -> Duration {
  if self is :pause { 1s } else { 100ms }
}

fn disturb_file(events: [Event], theirs: Str) {
  // This is between her keys, and between the saves that they lead to.
  _ = tasks.sleep(1010ms)
  for event in events {
    match event {
      :add | :pause => {}
      :remove_file => _ = Fs.files.swap_remove("tray.json")
      :replace_file => Fs.files["tray.json"] = copy theirs.bytes
      :fill_disk => Fs.free_bytes = 0
      :free_disk => Fs.free_bytes = 1_000_000
    }

    _ = tasks.sleep(event.duration())
  }
}

// Runs main through the events, and returns its exit code.
fn run_through(events: [Event], exit: Exit, theirs: Str) -> u8 {
  var time = 1s
  for event in events {
    if event is :add { Stdin.after(time, add_piece) }
    time += event.duration()
  }

  match exit {
    :quit => Stdin.after(time, "q")
    :ctrl_c => Stdin.after(time, "\x03")
    :sigterm => Signals.after(time, :term)
  }

  tasks.all(() => main(), () => disturb_file(events, theirs)).0
}

test "whatever happens to the file, her work ends up in it or is printed" (
  events: Events,
  exit: Exit,
  is_theirs_a_tray: Bool,
) {
  run_as_written()
  set_time_limit(120s)
  theirs = if is_theirs_a_tray { tray_file.encode(worked_example()) } else { "" }
  exit_code = run_through(events, exit, theirs)

  added = events.count(event => event is :add)
  is_replaced = events.last_where(event => event is :remove_file | :replace_file) == :replace_file
  is_full = events.last_where(event => event is :fill_disk | :free_disk) == :fill_disk
  if is_replaced { expect Fs.files["tray.json"] == theirs }

  if added == 0 {
    // She only looked, so there's nothing of hers to save or to warn about.
    expect exit_code != 1 and Fs.files.has("tray.json") == is_replaced
  } else {
    kept = if exit_code == 1 { printed_work() } else { storage.open("tray.json").0 }
    expect layout(kept.tray) == List.filled_by(added, i => "{i + 1}").join(" ")
    if exit_code == 1 { expect is_replaced or is_full }
  }
}

test "a file that isn't a tray is left alone" {
  run_as_written()
  Fs.files["tray.json"] = copy "shopping list".bytes
  expect main() == 1 and Fs.files["tray.json"] == "shopping list"
  expect Log.lines.any(line => line.contains("can't open the tray"))
}

test "it says so if there's no terminal" {
  Terminal.attached = false
  expect main() == 1 and Log.lines.any(line => line.contains("can't use the terminal"))
}

test "--csv needs no terminal, but does need the file" {
  run_as_written()
  Terminal.attached = false
  Env.arguments = ["--csv", "tray.json"]
  expect main() == 1 and Stdout.out.is_empty()

  Fs.files["tray.json"] = tray_file.encode(worked_example()).into_bytes()
  expect main() == 0 and Stdout.out.contains("\n1,2,300,10.200,10.600,A,")
}

test "a file's stray spaces and control characters don't reach the CSV" {
  run_as_written()
  var work = one_run(
    11_000,
    [("red shale", 10_500), ("red  shale", 11_000)],
    [cut(500, "red\u{a0}shale", "red\tshale"), cut(500, "red shale", "red shale")],
  )
  _ = work.tray.add_piece(cut(100, "sh\x1b[31male", "red shale"))
  contents = tray_file.encode(work)
  Fs.files["tray.json"] = copy contents.bytes
  Env.arguments = ["--csv", "tray.json"]
  expect main() == 0 and Fs.files["tray.json"] == contents
  expect Stdout.out.utf8_lossy().lines()[1..].join("\n") == """
    1,1,500,10.000,10.500,A,red shale,40,red shale,40,agrees,,no
    1,2,500,10.500,11.000,A,red shale,40,red shale,40,agrees,good,no
    loose,3,100,10.000,11.000,A,sh [31male,40,red shale,40,conflicts,,no
    """
}

test "a file with a name that's only a control character is refused, and left alone" {
  run_as_written()
  contents = tray_file.encode(one_run(11_000, [], [cut(500, "\x1b", "shale")]))
  Fs.files["tray.json"] = copy contents.bytes
  Env.arguments = each(["--csv", "tray.json"], ["tray.json"])
  Stdin.after(1s, "q")
  expect main() == 1 and Fs.files["tray.json"] == contents
  expect Log.lines.any(line => line.contains("a rock's name is blank"))
}

test "--csv fails if it can't print" {
  run_as_written()
  Env.arguments = ["--csv", "tray.json"]
  Fs.files["tray.json"] = tray_file.encode(worked_example()).into_bytes()
  Stdout.lost = true
  expect main() == 1 and Log.lines.any(line => line.contains("can't print the report"))
}

// Opens a tray, makes each write to the keyboard a second after the one before, and ends with
// Ctrl-C. Returns what's shown after each write.
fn frames_after(work: Restoration, writes: [Text]) -> List<tui.Frame> {
  Fs.files["tray.json"] = tray_file.encode(work).into_bytes()
  for at, keys in writes { Stdin.after(1s * (at + 1), keys) }
  Stdin.after(1s * (writes.size + 1), "\x03")
  (exit_code, frames) = tasks.all(
    () => main(),
    () => {
      _ = tasks.sleep(500ms)
      writes.map(_ => {
        _ = tasks.sleep(1s)
        frame()
      })
    },
  )

  expect exit_code == 130
  frames
}

fn screens_after(work: Restoration, writes: [Text]) -> List<Text> {
  frames_after(work, writes).map(shown => shown.text())
}

fn alt(key: Str) -> Text { "\x1b{key}" }

test "Alt and a key leaves a form open, and Esc by itself closes it" {
  run_as_written()
  writes: List<Text> = ["a250\rred shale", alt("f"), alt("\x7f"), "coal", "\x1b", "u", "f"]
  screens = screens_after(brittle(), writes)
  expect screens[1].contains("Length       250") and screens[1].contains("End A rock   red shale")
  expect screens[..4].all(shown => shown.contains("Add a piece"))
  expect not screens[4].contains("Add a piece") and screens[5].contains("nothing to undo")
  expect saved_layout() == "1' 2 | 3 4"
}

test "Alt edits a field by words" {
  run_as_written()
  keys = "a250\rred dark shale{alt("b")}{alt("\x7f")}{alt("b")}{alt("d")}grey{alt("f")}s"
  expect screens_after(brittle(), [keys])[0].contains("End A rock   grey shales ")
}

test "Alt-x does nothing in the list of mates" {
  run_as_written()
  screens = screens_after(brittle(), ["b", alt("x")])
  expect screens[1].contains("Mates for") and screens[1] == screens[0]
  expect storage.open("tray.json").0 == brittle()
}

test "Alt and a command's key does nothing" {
  run_as_written()
  screens = screens_after(brittle(), ["", alt(each("x", "f", "0", "q"))])
  expect screens[1] == screens[0] and storage.open("tray.json").0 == brittle()
}

test "Alt-b in a correction brings no mate" {
  run_as_written()
  screens = screens_after(brittle(), ["g2\re\r", alt("b"), "\r"])
  expect screens[2].contains("Correct piece 2") and screens[2].contains("300 mm missing")
  expect storage.open("tray.json").0 == brittle()
}

// Every key with Alt, in both of the ways that terminals send it. Some of them have no name in
// extra/tui, such as the middle of the keypad.
fn alt_keys() -> List<Text> {
  var keys = List.filled_by(128, code => alt("{Char(u8(code))}")) + [alt("é"), alt("石")]
  for letter in "ABCDEFHPZa".chars {
    keys.extend([alt("\x1b[{letter}"), alt("\x1bO{letter}"), "\x1b[1;3{letter}"])
  }

  for number in 1..=6 { keys.extend([alt("\x1b[{number}~"), "\x1b[{number};3~"]) }

  // A key that's held down may arrive twice at once.
  keys + [alt("f").repeat(2), alt("\x1b").repeat(2)]
}

test "no key with Alt closes a form or changes the tray" {
  run_as_written()
  set_time_limit(120s)

  // Each form is filled in, so that one more Enter would submit it.
  (filled, title) = each(
    ("a250\rred shale\r40\r\r40", "Add a piece"),
    ("e\x15299\r\r\r\r", "Correct piece 1"),
    ("s100\rshale\r40", "Break piece 1"),
    ("g3", "Go to a piece"),
    ("m12", "Add a depth marker"),
    ("E\r9", "Correct a marker"),
    ("M", "Remove a marker"),
    ("l\r12\rcoal", "Enter the original log"),
  )
  expect screens_after(brittle(), [filled, each(alt_keys())])[1].contains(title)
  expect storage.open("tray.json").0 == brittle()
}

test "outside a form, no key with Alt does anything" {
  run_as_written()
  set_time_limit(120s)

  // There's something to undo and to redo, and the list's highlight could move either way.
  start: Text = "fffu{each("", " ", "?", "b\x1b[B")}"
  frames = frames_after(spill(), [start, each(alt_keys())])
  expect frames[1].runs() == frames[0].runs()
  expect storage.open("tray.json").0 == spill()
}
