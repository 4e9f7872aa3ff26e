// The state of the interface, and what the curator can do to it. Nothing here knows about keys or
// the screen.
import ./form { Form, Mistake }
import ./measure { length_text }
import ./piece { Number }
import ./restoration { Restoration, Slot }
import ./tray { Refusal }

// `slot` counts pieces from the top of the lane. It's 0 in an empty lane.
pub data Cursor { lane: Size = 0, slot: Size = 0 }

pub data App {
  work: Restoration = Restoration {},
  cursor: Cursor = Cursor {},
  form: Form? = none,
  // What came of the last command.
  notice: Text = "",
  save_problem: Text? = none,
}

pub type Direction = left | right | up | down

pub type Command = step(Direction) | add_pieces | add_marker | remove_marker

pub fn App.selected(self) -> Slot? { @work.slots(@cursor.lane).get(@cursor.slot) }

pub fn App.perform(edit self, command: Command) {
  @notice.clear()
  match command {
    :step(direction) => @step(direction)
    :add_pieces => @form = form.new_piece()
    :add_marker => @form = form.new_marker()
    :remove_marker => @form = form.marker_removal(@work.tray.markers.get(@cursor.lane))
  }
}

fn App.step(edit self, direction: Direction) {
  match direction {
    :left => @put_cursor(@cursor.lane, @cursor.slot - 1)
    :right => @put_cursor(@cursor.lane, @cursor.slot + 1)
    :up => @put_cursor(@cursor.lane - 1, @cursor.slot)
    :down => @put_cursor(@cursor.lane + 1, @cursor.slot)
  }
}

// The cursor stops at the ends of the tray, and of each lane.
fn App.put_cursor(edit self, wanted_lane: Int, wanted_slot: Int) {
  lane = wanted_lane.clamp(0, @work.tray.loose_lane())
  last_slot = max(@work.tray.pieces_in(lane).size - 1, 0)
  @cursor = Cursor { lane, slot: wanted_slot.clamp(0, last_slot) }
}

// Returns false if there's no such piece.
fn App.select(edit self, number: Number) -> Bool {
  for lane in 0..@work.tray.lanes.size {
    if @work.tray.pieces_in(lane).find_where(piece => piece.number == number) is some(slot) {
      @cursor = Cursor { lane, slot }
      return true
    }
  }

  false
}

// Every change to the work goes through here. The cursor stays on its piece, wherever that ends up.
fn App.change(edit self, apply: fn(edit Restoration) fails Refusal) {
  selected = @selected()
  apply(edit @work)
  if not (selected is some(slot) and @select(slot.piece.number)) {
    @put_cursor(@cursor.lane, @cursor.slot)
  }
}

fn explain(refusal: Refusal) -> Text {
  match refusal {
    :too_long(excess) => "That would overfill the run by {length_text(excess)}."
    :marker_exists => "There's already a marker at that depth."
    :no_such_marker => "There's no marker at that depth."
    :is_fitted => "Release this piece's fits first."
  }
}

// Does what a form asks. It fails with a Mistake if one of the fields has to be corrected.
pub fn App.submit(edit self, filled: Form) {
  @form = @carry_out(filled) catch Refusal(refusal) {
    fail Mistake { field: 0, message: explain(refusal) }
  }
}

// Returns the form to show next, if there's one.
fn App.carry_out(edit self, filled: Form) -> Form? {
  match filled.purpose {
    :add_piece => {
      shape = filled.shape()
      var number: Number = 1
      @change((edit work) => number = work.tray.add_piece(shape))
      _ = @select(number)

      // A spill has many pieces, so the form stays open for the next.
      Form { ..form.new_piece(), note: "Added piece {number}. Write that number on it." }
    }
    :add_marker => {
      depth = filled.depth(0)
      @change_markers((edit work) => work.tray.add_marker(depth))
      Form { ..form.new_marker(), note: "Added {measure.meters_text(depth)} m. {@notice}" }
    }
    :remove_marker => {
      depth = filled.depth(0)
      @change_markers((edit work) => work.tray.remove_marker(depth))
      none
    }
  }
}

// Says so if the change takes pieces out of their run.
fn App.change_markers(edit self, apply: fn(edit Restoration) fails Refusal) {
  loose_before = @work.tray.pieces_in(@work.tray.loose_lane()).size
  @change(apply)
  displaced = @work.tray.pieces_in(@work.tray.loose_lane()).size - loose_before
  @notice = if displaced > 0 { "{displaced.with_noun("piece", "pieces")} went loose." } else { "" }
}
