// A terminal sends Alt and a key as Esc and that key. extra/tui reads most such pairs as Alt, but
// for Alt-Esc, or a key that it has no name for, it reports Esc by itself. That would close a form.
import screen_io { ScreenIo }
import extra/tui

// Passes the terminal's input on, with those keys made harmless.
pub data AltFilter {}

pub AltFilter is ScreenIo {
  forward size, palette, is_full_screen, hold, release, draw, write, wait_for_resize, suspend

  fn read(self, max_bytes: Size) -> ScreenIo.read {
    match ScreenIo.read(max_bytes) {
      :bytes(bytes) => :bytes(disarmed(bytes))
      other => other
    }
  }
}

// NUL takes the place of each Esc that would be misread. As a key it does nothing, and in a paste
// it's a control character, as the Esc was.
fn disarmed(take bytes: List<u8>) -> List<u8> {
  for at in 0..bytes.size {
    if bytes[at..] == "\x1b\x1b" {
      (bytes[at], bytes[at + 1]) = (0, 0)
    } else if bytes[at..].starts_with("\x1b\x1b") and begins_with_plain_escape(bytes[at..]) {
      bytes[at] = 0
    }
  }

  bytes
}

fn begins_with_plain_escape(bytes: [u8]) -> Bool {
  var parser = tui.InputParser.new(bytes.size)
  parser.push(bytes)
  parser.next() is some(:key(:escape, :plain))
}

test disarmed {
  "a\x1b"         => "a\x1b"
  "\x1bf\x1b[A"   => "\x1bf\x1b[A"
  "\x1b\x1b[A"    => "\x1b\x1b[A"
  "\x1b\x1b["     => "\x1b\x1b["
  "a\x1b\x1b"     => "a\x00\x00"
  "\x1b\x1b[E"    => "\x00\x1b[E"
  "\x1b\x1bf"     => "\x00\x1bf"
  "\x1b\x1b[201~" => "\x00\x1b[201~"
}
