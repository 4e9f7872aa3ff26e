// The state of the interface, and what the curator can do to it. Nothing here knows about keys or
// the screen.
import ./form { Form, Mistake }
import ./mates { Mate }
import ./measure { length_text, meters_text }
import ./piece { Number, Side }
import ./restoration { Restoration, Slot }
import ./tray { Face, Place, Refusal, pair_place }

// `slot` counts pieces from the top of the lane. It's 0 in an empty lane.
pub data Cursor { lane: Size = 0, slot: Size = 0 }

pub data Version { work: Frozen<Restoration>, cursor: Cursor }

// The open list of one end's mates.
pub data MateList { target: Face, rows: List<Mate>, highlighted: Size = 0 }

pub data App {
  work: Restoration = Restoration {},
  cursor: Cursor = Cursor {},
  // While she holds the selected block, a step moves that and not just the cursor.
  is_holding: Bool = false,
  past: List<Version> = [],
  undone: List<Version> = [],
  form: Form? = none,
  mate_list: MateList? = none,
  shows_help: Bool = false,
  // What came of the last command.
  notice: Text = "",
  save_problem: Text? = none,
}

pub type Direction = left | right | up | down

pub type Command =
  | step(Direction)
  | toggle_hold
  | put_down
  | send_to_run(Size)
  | set_loose
  | flip
  | toggle_fit
  | list_mates(Side)
  | bring_mate
  | confirm_mate
  | toggle_ruling
  | undo
  | redo
  | add_pieces
  | correct_piece
  | break_piece
  | remove_piece
  | find_piece
  | add_marker
  | correct_marker
  | remove_marker
  | record_log

pub fn App.selected(self) -> Slot? { @work.slots(@cursor.lane).get(@cursor.slot) }

pub fn App.perform(edit self, command: Command) {
  @notice.clear()
  @dispatch(command) catch refusal { @notice = explain(refusal) }
  if @form is not none or @mate_list is not none or @selected() is none { @is_holding = false }
}

fn App.dispatch(edit self, command: Command) {
  match command {
    :step(direction) => if @is_holding { @carry(direction) } else { @step(direction) }
    :toggle_hold => @is_holding = not @is_holding
    :put_down => @is_holding = false
    :send_to_run(run) => @send_to_run(run)
    :set_loose => @send(@work.tray.loose_lane())
    :flip => if @selected() is some(slot) { @change((edit work) => work.tray.flip(slot.place)) }
    :toggle_fit => @toggle_fit()
    :list_mates(side) => @list_mates(side)
    :bring_mate => @bring_mate(confirms: false)
    :confirm_mate => @bring_mate(confirms: true)
    :toggle_ruling => @toggle_ruling()
    :undo => if @past.pop() is some(version) {
      @undone.push(@go_to(version))
    } else {
      @notice = "There's nothing to undo."
    }
    :redo => if @undone.pop() is some(version) {
      @past.push(@go_to(version))
    } else {
      @notice = "There's nothing to redo."
    }
    :add_pieces => @form = form.new_piece()
    :correct_piece => if @selected() is some(slot) { @form = form.correction(slot.piece) }
    :break_piece => @ask_about_break()
    :remove_piece => @remove_piece()
    :find_piece => @form = form.search()
    :add_marker => @form = form.new_marker()
    :correct_marker => @form = form.marker_correction(@work.tray.markers.get(@cursor.lane))
    :remove_marker => @form = form.marker_removal(@work.tray.markers.get(@cursor.lane))
    :record_log => {
      logged_to = @work.log.intervals.last()?.span.bottom
      @form = form.log_entry(logged_to else @work.tray.markers.first())
    }
  }
}

fn App.step(edit self, direction: Direction) {
  match direction {
    :left => @put_cursor(@cursor.lane, @cursor.slot - 1)
    :right => @put_cursor(@cursor.lane, @cursor.slot + 1)
    :up => @put_cursor(@cursor.lane - 1, @cursor.slot)
    :down => @put_cursor(@cursor.lane + 1, @cursor.slot)
  }
}

// The cursor stops at the ends of the tray, and of each lane.
fn App.put_cursor(edit self, wanted_lane: Int, wanted_slot: Int) {
  lane = wanted_lane.clamp(0, @work.tray.loose_lane())
  last_slot = max(@work.tray.pieces_in(lane).size - 1, 0)
  @cursor = Cursor { lane, slot: wanted_slot.clamp(0, last_slot) }
}

// Returns false if there's no such piece.
fn App.select(edit self, number: Number) -> Bool {
  for lane in 0..@work.tray.lanes.size {
    if @work.tray.pieces_in(lane).find_where(piece => piece.number == number) is some(slot) {
      @cursor = Cursor { lane, slot }
      return true
    }
  }

  false
}

fn App.carry(edit self, direction: Direction) {
  from = (@selected() else return).place
  match direction {
    :left => if from.block > 0 { @move(from, Place { ..from, block: from.block - 1 }) }
    :right => if from.block + 1 < @work.tray.lanes[from.lane].size {
      @move(from, Place { ..from, block: from.block + 1 })
    }
    :up => @carry_across(from, -1)
    :down => @carry_across(from, 1)
  }
}

// Takes a block to the next lane in this direction that has room for it.
fn App.carry_across(edit self, from: Place, step: Int) {
  next = from.lane + step
  var lane = next
  while 0 <= lane < @work.tray.lanes.size {
    @send(lane) catch :too_long(excess) {
      if lane == next { @notice = explain(:overfills(lane, excess)) }
      lane += step
      continue
    }

    if lane != next {
      went = if lane < @work.tray.loose_lane() { "to run {lane + 1}" } else { "loose" }
      @notice = "It went {went}, since run {next + 1} had no room."
    }

    return
  }
}

fn App.send_to_run(edit self, run: Size) {
  if run < @work.tray.loose_lane() { @send(run) } else { @notice = "There's no run {run + 1}." }
}

// Puts the selected block at the end of another lane.
fn App.send(edit self, lane: Size) {
  from = (@selected() else return).place
  if lane != from.lane {
    @move(from, Place { lane, block: @work.tray.lanes[lane].size })
  }
}

fn App.move(edit self, from: Place, to: Place) { @change((edit work) => work.tray.move(from, to)) }

fn confirmed_notice(takes_back: Bool) -> Text {
  if takes_back {
    "Confirmed the fit, and took back your ruling. These pieces now move as one."
  } else {
    "Confirmed the fit. These pieces now move and flip as one."
  }
}

// Confirms or releases the fit between the selected piece and the next one.
fn App.toggle_fit(edit self) {
  slot = @selected() else return
  if slot.fits_next {
    @change((edit work) => work.tray.release_fit(slot.place, slot.index + 1))
    @notice = "Released the fit."
  } else if slot.place.block + 1 < @work.tray.lanes[slot.place.lane].size {
    rulings = @work.tray.rulings.size
    @change((edit work) => work.tray.confirm_fit(slot.place))
    @notice = confirmed_notice(takes_back: @work.tray.rulings.size < rulings)
  } else {
    @notice = "No piece follows this one in its lane."
  }
}

fn App.list_mates(edit self, side: Side) {
  if @selected() is some(slot) {
    target = Face { place: slot.place, side }
    @mate_list = MateList { target, rows: mates.list(@work, target) }
  } else {
    @notice = "No piece is selected."
  }
}

// Brings the highlighted mate, and closes the list.
fn App.bring_mate(edit self, confirms: Bool) {
  open = @mate_list else return
  mate = open.rows.get(open.highlighted) else return
  var tray = copy @work.tray
  tray.bring(mate.face, open.target)
  if confirms {
    tray.confirm_fit(pair_place(mate.face.place, open.target.place))
    @notice = confirmed_notice(takes_back: mate.join.is_ruled_out)
  }

  @change((edit work) => work.tray = tray)
  _ = @select(mate.name.number)
  @mate_list = none
}

// Rules out the highlighted mate, or takes that back. Its row moves, and the highlight doesn't.
fn App.toggle_ruling(edit self) {
  open = @mate_list else return
  mate = open.rows.get(open.highlighted) else return
  @change((edit work) => work.tray.toggle_ruling(mate.face, open.target))
  name = mate.name.text()
  @notice = if mate.join.is_ruled_out {
    "Took back the ruling on {name}."
  } else {
    "Ruled out {name}."
  }

  @mate_list = MateList { ..open, rows: mates.list(@work, open.target) }
}

fn App.ask_about_break(edit self) {
  @is_holding = false
  match @selected()?.piece {
    none => @notice = "No piece is selected."
    some(piece) if piece.shape.length == 1 =>
      @notice = "Piece {piece.number} is only 1 mm, which is too short to break."
    some(piece) => @form = form.breakage(piece)
  }
}

fn App.remove_piece(edit self) {
  slot = @selected() else return
  @change((edit work) => work.tray.remove_piece(slot.place))
  @is_holding = false
  @notice = "Removed piece {slot.piece.number}. Press u to bring it back."
}

fn App.version(self) -> Version { Version { work: Frozen.of(@work), cursor: @cursor } }

// Returns the version that it leaves.
fn App.go_to(edit self, version: Version) -> Version {
  left = @version()
  (@work, @cursor, @is_holding) = (version.work.value, version.cursor, false)
  left
}

// Every change to the work goes through here. The cursor stays on its piece, wherever that ends up.
// One that leaves the work as it was is no step to undo, and doesn't end redo.
fn App.change(edit self, apply: fn(edit Restoration) fails Refusal) {
  (before, selected) = (@version(), @selected())
  apply(edit @work)
  if @work == before.work.value { return }

  @past.push(before)
  @undone.clear()
  if not (selected is some(slot) and @select(slot.piece.number)) {
    @put_cursor(@cursor.lane, @cursor.slot)
  }
}

fn explain(refusal: Refusal) -> Text {
  match refusal {
    :too_long(excess) => "That would overfill the run by {length_text(excess)}."
    :marker_exists => "There's already a marker at that depth."
    :no_such_marker => "There's no marker at that depth."
    :is_fitted => "Release this piece's fits first."
    :same_depth => "The marker is already at that depth."
    :reaches_marker(depth) => "That would reach or pass the marker at {meters_text(depth)} m."
    :overfills(run, excess) => "That would overfill run {run + 1} by {length_text(excess)}."
  }
}

// Does what a form asks. It fails with a Mistake if one of the fields has to be corrected.
pub fn App.submit(edit self, filled: Form) {
  @form = @carry_out(filled) catch Refusal(refusal) {
    fail Mistake { field: 0, message: explain(refusal) }
  }
}

// Returns the form to show next, if there's one.
fn App.carry_out(edit self, filled: Form) -> Form? {
  match filled.purpose {
    :add_piece => {
      shape = filled.shape()
      var number: Number = 1
      @change((edit work) => number = work.tray.add_piece(shape))
      _ = @select(number)

      // A spill has many pieces, so the form stays open for the next.
      Form { ..form.new_piece(), note: "Added piece {number}. Write that number on it." }
    }
    :correct_piece => {
      shape = filled.shape()
      slot = @selected() else panic("the cursor can't move while a form is open")
      @change((edit work) => work.tray.correct(slot.place, slot.index, shape))
      none
    }
    :break_piece => {
      slot = @selected() else panic("the cursor can't move while a form is open")
      (distance, face) = filled.break_in(slot.piece.shape)
      var number: Number = 1
      @change((edit work) => number = work.tray.break_piece(slot.place, slot.index, distance, face))
      @notice = "The new piece is {number}. Write that number on the part with the old end B."
      none
    }
    :find_piece => {
      if filled.number() is some(number) and @select(number) { return none }
      fail Mistake { field: 0, message: "No piece has that number." }
    }
    :add_marker => {
      depth = filled.depth(0)
      run = @work.tray.markers.count(marker => marker < depth) - 1
      is_guess = 0 <= run < @work.tray.loose_lane() and not @work.tray.lanes[run].is_empty()
      @change_markers((edit work) => work.tray.add_marker(depth))
      guess = if is_guess { @describe_split(run) } else { "" }
      Form { ..form.new_marker(), note: "Added {meters_text(depth)} m. {@notice}{guess}" }
    }
    :correct_marker => {
      (from, to) = (filled.depth(0), filled.depth(1))
      @change((edit work) => work.tray.correct_marker(from, to)) catch refusal {
        fail Mistake {
          field: if refusal is :no_such_marker { 0 } else { 1 },
          message: explain(refusal),
        }
      }

      @notice = "Corrected the marker from {meters_text(from)} m to {meters_text(to)} m."
      none
    }
    :remove_marker => {
      depth = filled.depth(0)
      @change_markers((edit work) => work.tray.remove_marker(depth))
      none
    }
    :record_log => {
      (span, rock) = filled.logged()
      @change((edit work) => work.log.record(span, rock))
      depths = measure.span_text(span.top, span.bottom)
      note = if rock is some(named) { "Logged {named} at {depths}." } else { "Erased {depths}." }
      Form { ..form.log_entry(span.bottom), note }
    }
  }
}

// Says so if the change takes pieces out of their run.
fn App.change_markers(edit self, apply: fn(edit Restoration) fails Refusal) {
  loose_before = @work.tray.pieces_in(@work.tray.loose_lane()).size
  @change(apply)
  displaced = @work.tray.pieces_in(@work.tray.loose_lane()).size - loose_before
  @notice = if displaced > 0 { "{displaced.with_noun("piece", "pieces")} went loose." } else { "" }
}

// The form's lines about a run that has just been split from the one below it.
fn App.describe_split(self, run: Size) -> Text {
  var lines = "\nThe split is a guess."
  if @work.tray.pieces_in(run).last() is some(piece) {
    lines.add("\nPiece {piece.number} is the last above the marker.")
  }

  if @work.tray.pieces_in(run + 1).first() is some(piece) {
    lines.add("\nPiece {piece.number} is the first below the marker.")
  }

  lines
}
