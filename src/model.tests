// What each key should do, written from README.md and NOTES.md. It's slow and plain, and must share
// no code with the program's tray, log or commands.
import ./actions { Action, Arrow, Choice, Field }
import ./measure { Angle }
import ./piece { End, EndName, Piece, Rock, Shape, Side }
import ./restoration { Restoration }

// A lane is a flat list of these. `is_fitted` says that a piece is confirmed with the one above it.
pub data Entry { piece: Piece, is_fitted: Bool }

// The log has the rock for each decimeter, and `log_tops` has where its intervals begin. Each
// ruling is kept both ways round.
pub data Desk {
  markers: List<Int>,
  lanes: List<List<Entry>>,
  log: Map<Int, Rock>,
  log_tops: Set<Int>,
  rulings: Set<(EndName, EndName)>,
}

pub fn Desk.of(work: Restoration) -> Desk {
  lanes = work.tray.lanes.map(blocks => blocks.flat_map(block => {
    List.filled_by(block.pieces.size, i => Entry { piece: block.pieces[i], is_fitted: i > 0 })
  }))

  var log = Map<Int, Rock>()
  for each in work.log.intervals {
    for depth in each.span.top..each.span.bottom by 100 { log[depth] = each.rock }
  }

  var rulings = Set<(EndName, EndName)>()
  for pair in work.tray.rulings {
    rulings.extend([(pair.first, pair.second), (pair.second, pair.first)])
  }

  log_tops = Set.of(work.log.intervals.map(each => Int(each.span.top)))
  Desk { markers: work.tray.markers.map(marker => Int(marker)), lanes, log, log_tops, rulings }
}

fn Entry.upper_end(self) -> EndName {
  EndName { number: @piece.number, letter: if @piece.is_flipped { :b } else { :a } }
}

fn Entry.lower_end(self) -> EndName {
  EndName { number: @piece.number, letter: if @piece.is_flipped { :a } else { :b } }
}

// Confirms an entry's fit with the one above it, or releases that.
fn Desk.toggle_fit(edit self, lane: Int, at: Int) {
  (one, other) = (@lanes[lane][at - 1].lower_end(), @lanes[lane][at].upper_end())
  @lanes[lane][at].is_fitted = not @lanes[lane][at].is_fitted
  if @lanes[lane][at].is_fitted {
    @rulings.retain(ends => ends != (one, other) and ends != (other, one))
  }
}

fn length_of(entries: [Entry]) -> Int { entries.sum(entry => entry.piece.shape.length) }

fn Desk.is_overfull(self) -> Bool {
  for run in 0..@markers.size - 1 {
    if length_of(@lanes[run]) > @markers[run + 1] - @markers[run] { return true }
  }

  false
}

// Where the block that has this entry begins and ends.
fn block_around(entries: [Entry], at: Int) -> (Int, Int) {
  var first = at, end = at + 1
  while entries[first].is_fitted { first -= 1 }
  while end < entries.size and entries[end].is_fitted { end += 1 }
  (first, end)
}

pub data Snapshot { desk: Desk, lane: Int = 0, slot: Int = 0 }

pub data Model {
  now: Snapshot,
  is_holding: Bool = false,
  past: List<Snapshot> = [],
  undone: List<Snapshot> = [],
}

fn Model.selected(self) -> Piece? { @now.desk.lanes[@now.lane].get(@now.slot)?.piece }

fn Model.point_at(edit self, lane: Int, slot: Int) {
  @now.lane = lane.clamp(0, @now.desk.lanes.size - 1)
  @now.slot = max(min(slot, @now.desk.lanes[@now.lane].size - 1), 0)
}

fn Model.find(edit self, number: Int?) {
  for lane, entries in @now.desk.lanes {
    if entries.find_where(entry => entry.piece.number == number) is some(slot) {
      return @point_at(lane, slot)
    }
  }

  @point_at(@now.lane, @now.slot)
}

// Makes the change, unless it overfills a run. If nothing is different, it's no step.
fn Model.propose(edit self, desk: Desk) -> Bool {
  if desk.is_overfull() { return false }
  if desk == @now.desk { return true }

  number = @selected()?.number
  @past.push(@now)
  @undone = []
  @now.desk = desk
  @find(number)
  true
}

// The model has no list of mates, so it's told which end is `highlighted`. mates.tests checks the
// list.
pub fn Model.apply(edit self, action: Action, highlighted: EndName? = none) {
  var desk = copy @now.desk
  match action {
    :select(arrow) => @press_arrow(arrow)
    :carry(arrow) => for step in [Action.hold, :select(arrow), :hold] { @apply(step) }
    :hold => @is_holding = not @is_holding
    :send(0) => _ = @send(desk.lanes.size - 1)
    :send(run) => if run < desk.lanes.size { _ = @send(run - 1) }
    :flip => @flip()
    :toggle_fit => if @now.slot + 1 < desk.lanes[@now.lane].size {
      desk.toggle_fit(@now.lane, @now.slot + 1)
      _ = @propose(desk)
    }
    :mate(side, _, :rule_out) => if highlighted is some(mate) { @toggle_ruling(side, mate) }
    :mate(side, _, choice) => if highlighted is some(mate) { @bring(side, mate, choice) }
    :add_marker(depth) => if not desk.markers.has(100 * depth) { @add_marker(100 * depth) }
    :remove_marker(depth) => if desk.markers.find(100 * depth) is some(at) { @remove_marker(at) }
    :correct_marker(from, to) => {
      marker = from.map(depth => 100 * depth) else desk.markers.get(@now.lane)
      if desk.markers.find_where(each => each == marker) is some(at) {
        desk.markers[at] = 100 * to
        is_in_order = desk.markers.is_sorted() and desk.markers.count(each => each == 100 * to) == 1
        if is_in_order and marker != 100 * to { _ = @propose(desk) }
      }
    }
    :log(top, bottom, kind) => if top < bottom {
      for depth in 100 * top..100 * bottom by 100 {
        if kind is some(named) {
          desk.log[depth] = named.rock()
        } else {
          _ = desk.log.swap_remove(depth)
        }
      }

      desk.log_tops.extend([100 * top, 100 * bottom])
      desk.log_tops.retain(depth => desk.log.has(depth) and not 100 * top < depth < 100 * bottom)
      _ = @propose(desk)
    }
    :add(sketch) => @add(sketch.shape())
    :correct(field, sketch) => @correct(field, sketch.shape())
    :snap(distance, kind, angle) => @snap(distance.millimeters, kind?.rock(), 5 * angle)
    :remove => @remove()
    :find(number) => @find(number)
    :undo => if @past.pop() is some(snapshot) {
      @undone.push(replace(edit @now, snapshot))
      @is_holding = false
    }
    :redo => if @undone.pop() is some(snapshot) {
      @past.push(replace(edit @now, snapshot))
      @is_holding = false
    }
  }

  opens_form = action is :add_marker(_)
    | :remove_marker(_)
    | :correct_marker(_, _)
    | :log(_, _, _)
    | :add(_)
    | :correct(_, _)
    | :snap(_, _, _)
    | :find(_)
  if opens_form or action is :mate(_, _, _) or @selected() is none { @is_holding = false }
}

fn Model.press_arrow(edit self, arrow: Arrow) {
  (lanes, slots) = [(-1, 0), (1, 0), (0, -1), (0, 1)][arrow]
  if not @is_holding { return @point_at(@now.lane + lanes, @now.slot + slots) }

  if lanes != 0 {
    var lane = @now.lane + lanes
    while 0 <= lane < @now.desk.lanes.size and not @send(lane) { lane += lanes }
    return
  }

  // The block changes places with the one beside it.
  entries = @now.desk.lanes[@now.lane]
  (first, end) = block_around(entries, @now.slot)
  boundary = if slots < 0 { first } else { end }
  if 0 < boundary < entries.size {
    (from, to) = (block_around(entries, boundary - 1).0, block_around(entries, boundary).1)
    var desk = copy @now.desk
    desk.lanes[@now.lane] =
      entries[..from] + entries[boundary..to] + entries[from..boundary] + entries[to..]
    _ = @propose(desk)
  }
}

fn Model.send(edit self, lane: Int) -> Bool {
  if @selected() is none or lane == @now.lane { return false }

  entries = @now.desk.lanes[@now.lane]
  (first, end) = block_around(entries, @now.slot)
  var desk = copy @now.desk
  desk.lanes[lane].extend(entries[first..end])
  desk.lanes[@now.lane].remove_range(first, end)
  @propose(desk)
}

fn Model.flip(edit self) {
  if @selected() is none { return }

  entries = @now.desk.lanes[@now.lane]
  (first, end) = block_around(entries, @now.slot)
  var desk = copy @now.desk
  for at in first..end {
    piece = entries[first + end - 1 - at].piece
    desk.lanes[@now.lane][at].piece = Piece { ..piece, is_flipped: not piece.is_flipped }
  }

  _ = @propose(desk)
}

fn Model.bring(edit self, side: Side, mate: EndName, choice: Choice) {
  var desk = copy @now.desk, block = List<Entry>()
  for edit entries in desk.lanes {
    at = entries.find_where(entry => entry.piece.number == mate.number) else continue
    (first, end) = block_around(entries, at)
    block = entries[first..end]

    // Below the selected piece, the mate's end has to face up, and above it, down.
    faces_up = (mate.letter is :b) == entries[at].piece.is_flipped
    if faces_up != (side is :bottom) {
      for i, entry in reverse entries[first..end] {
        block[end - first - 1 - i].piece = Piece {
          ..entry.piece,
          is_flipped: not entry.piece.is_flipped,
        }
      }
    }

    entries.remove_range(first, end)
  }

  rest = desk.lanes[@now.lane]
  selected = rest.find_where(entry => entry.piece == @selected()) else panic("it isn't the mate")
  (first, end) = block_around(rest, selected)
  at = if side is :top { first } else { end }
  desk.lanes[@now.lane] = rest[..at] + block + rest[at..]
  if choice is :confirm {
    desk.toggle_fit(@now.lane, if side is :top { at + block.size } else { at })
  }

  _ = @propose(desk)
  @find(mate.number)
}

fn Model.toggle_ruling(edit self, side: Side, mate: EndName) {
  entries = @now.desk.lanes[@now.lane]
  (first, end) = block_around(entries, @now.slot)
  own = if side is :top { entries[first].upper_end() } else { entries[end - 1].lower_end() }
  var desk = copy @now.desk
  for ends in [(own, mate), (mate, own)] {
    if not desk.rulings.swap_remove(ends) { desk.rulings.add(ends) }
  }

  _ = @propose(desk)
}

fn Desk.unused_number(self) -> Int {
  var number = 1
  while @lanes.any(entries => entries.any(entry => entry.piece.number == number)) { number += 1 }
  number
}

fn Model.add(edit self, shape: Shape) {
  var desk = copy @now.desk
  number = desk.unused_number()
  desk.lanes[desk.lanes.size - 1].push(Entry { piece: Piece { number, shape }, is_fitted: false })
  _ = @propose(desk)
  @find(number)
}

fn Model.correct(edit self, field: Field, typed: Shape) {
  var desk = copy @now.desk
  edit entry = desk.lanes[@now.lane].get(@now.slot) else return
  edit shape = entry.piece.shape
  match field {
    :length => shape.length = typed.length
    :a_rock => shape.a.rock = typed.a.rock
    :a_angle => shape.a.angle = typed.a.angle
    :b_rock => shape.b.rock = typed.b.rock
    :b_angle => shape.b.angle = typed.b.angle
  }

  _ = @propose(desk)
}

fn Model.snap(edit self, distance: Int, rock: Rock?, angle: Angle) {
  whole = @selected() else return
  if not 1 <= distance < whole.shape.length { return }
  if rock is none and whole.shape.a.rock != whole.shape.b.rock { return }

  var desk = copy @now.desk, kept = copy whole, added = copy whole
  face = End { rock: rock else whole.shape.a.rock, angle }
  (kept.shape.length, kept.shape.b) = (distance, face)
  (added.shape.length, added.shape.a) = (whole.shape.length - distance, face)
  added.number = desk.unused_number()

  (upper, lower) = if whole.is_flipped { (added, kept) } else { (kept, added) }
  desk.lanes[@now.lane][@now.slot].piece = upper
  desk.lanes[@now.lane].insert(@now.slot + 1, Entry { piece: lower, is_fitted: true })

  was = EndName { number: whole.number, letter: :b }
  now = EndName { number: added.number, letter: :b }
  desk.rulings.retain(((one, other)) => one != was and other != was)
  for (one, other) in @now.desk.rulings {
    if one == was { desk.rulings.extend([(now, other), (other, now)]) }
  }

  _ = @propose(desk)
}

fn Model.remove(edit self) {
  if @selected() is none { return }

  var desk = copy @now.desk
  if block_around(desk.lanes[@now.lane], @now.slot) == (@now.slot, @now.slot + 1) {
    number = desk.lanes[@now.lane].remove(@now.slot).piece.number
    desk.rulings.retain(((one, other)) => one.number != number and other.number != number)
    _ = @propose(desk)
    @is_holding = false
  }
}

fn Model.add_marker(edit self, depth: Int) {
  var desk = copy @now.desk
  at = desk.markers.count(marker => marker < depth)
  desk.markers.insert(at, depth)
  if desk.markers.size > 1 { desk.lanes.insert(min(at, desk.markers.size - 2), []) }

  if 0 < at < desk.markers.size - 1 {
    // Blocks go down from the end of the run until the rest fit.
    while length_of(desk.lanes[at - 1]) > depth - desk.markers[at - 1] {
      first = block_around(desk.lanes[at - 1], desk.lanes[at - 1].size - 1).0
      desk.lanes[at] = desk.lanes[at - 1].split_off(first) + desk.lanes[at]
    }

    if desk.is_overfull() {
      rest = desk.lanes[at].split_off(block_around(desk.lanes[at], 0).1)
      across = replace(edit desk.lanes[at], rest)
      desk.lanes[desk.lanes.size - 1].append(across)
    }
  }

  _ = @propose(desk)
}

fn Model.remove_marker(edit self, at: Int) {
  var desk = copy @now.desk
  last = desk.markers.size - 1
  _ = desk.markers.remove(at)
  if last > 0 {
    entries = desk.lanes.remove(min(at, last - 1))
    desk.lanes[if 0 < at < last { at - 1 } else { last - 1 }].append(entries)
  }

  _ = @propose(desk)
}
