// The tray, and every change that can be made to it.
part proofs/tray

import ./measure { Depth, Length }
import ./piece { Block, End, EndName, Number, Pair, Piece, Shape, Side }

// A lane is a row of blocks, from the top down. Lane i is the run of core between markers i and
// i + 1. One more lane comes last, for the loose pieces that haven't been placed.
pub type Tray {
  pub readonly markers: List<Depth> = [],
  pub readonly lanes: List<List<Block>> = [[]],
  // The ends that she has tried together, and ruled out.
  pub readonly rulings: Set<Pair> = Set(),
}
  claim @lanes.size == max(@markers.size, 1)
  claim every i in 1..@markers.size { @markers[i - 1] < @markers[i] }
  // The pieces between two markers never total more than the distance between them.
  claim every i in 0..@markers.size - 1 { core_in(@lanes[i]) <= @markers[i + 1] - @markers[i] }
  // No two pieces share a number.
  claim every number: Number { number_count(@lanes, number) <= 1 }
  claim every pair in @rulings { can_rule_out(@lanes, pair) }

// A ruling is about two different pieces that are there, and isn't against a confirmed fit.
pub spec fn can_rule_out(lanes: [List<Block>], pair: Pair) -> Bool {
  pair.first.number < pair.second.number
    and number_count(lanes, pair.first.number) > 0
    and number_count(lanes, pair.second.number) > 0
    and fit_count(lanes, pair) == 0
}

// How many blocks have these two ends as a confirmed fit.
pub spec fn fit_count(lanes: [List<Block>], pair: Pair) -> Int {
  lanes.sum(blocks => blocks.count(block => block.has_fit(pair)))
}

// How many pieces have this number.
pub spec fn number_count(lanes: [List<Block>], number: Number) -> Int {
  lanes.sum(blocks => blocks.sum(block => block.pieces.count(piece => piece.number == number)))
}

// The length of all the pieces in these blocks. The claims use this, and the code `total_length`.
pub spec fn core_in(blocks: [Block]) -> Int {
  claim result >= 0

  blocks.sum(block => block.pieces.sum(piece => piece.shape.length))
}

// The position of a block.
pub data Place { lane: Size, block: Size }

// One of a block's two outer ends.
pub data Face { place: Place, side: Side }

// Why a change wasn't made.
pub type Refusal =
  | too_long(excess: Int)
  | marker_exists
  | no_such_marker
  | is_fitted
  | same_depth
  | reaches_marker(Depth)
  | overfills(run: Size, excess: Int)

pub fn Tray.new() -> Tray { Tray {} }

// Rebuilds a tray that was saved. It's none if that breaks any of a tray's rules.
pub fn Tray.restore(take markers: List<Depth>, take lanes: List<List<Block>>) -> Tray? {
  claim if result is some(tray) { tray.markers == markers and tray.lanes == lanes }

  // Whatever a tray can hold is accepted, so a saved tray always reopens.
  claim every tray: Tray {
    if tray.markers == markers and tray.lanes == lanes { result is not none }
  }

  if lanes.size != max(markers.size, 1) { return none }
  for run in 0..lanes.size - 1 {
    distance = markers[run + 1] - markers[run]
    if distance <= 0 or total_length(lanes[run]) > distance { return none }
  }

  numbers = numbers_in(lanes)
  if Set.of(numbers).size == numbers.size { Tray { markers, lanes } } else { none }
}

// Gives a tray its saved rulings. It's none if one of them names a piece that isn't there, one
// piece twice, or a confirmed fit.
pub fn Tray.with_rulings(take self, take rulings: Set<Pair>) -> Tray? {
  claim (result is not none) == every pair in rulings { can_rule_out(@lanes, pair) }
  claim if result is some(tray) {
    tray.markers == @markers and tray.lanes == @lanes and tray.rulings == rulings
  }

  numbers = Set.of(numbers_in(@lanes))
  fits = Set.of(fits_in(@lanes))
  prove every number: Number { numbers.has(number) == (number_count(@lanes, number) > 0) }
  prove every pair: Pair { fits.has(pair) == (fit_count(@lanes, pair) != 0) }
  are_possible = rulings.all(pair => {
    (first, second) = (pair.first.number, pair.second.number)
    first < second and numbers.has(first) and numbers.has(second) and not fits.has(pair)
  })

  if are_possible { Tray { ..self, rulings } } else { none }
}

fn fits_in(lanes: [List<Block>]) -> List<Pair> {
  claim every pair: Pair { result.has(pair) == (fit_count(lanes, pair) > 0) }

  lanes.flat_map(blocks => blocks.flat_map(block => block.fits()))
}

fn numbers_in(lanes: [List<Block>]) -> List<Number> {
  claim every number: Number {
    result.count(each => each == number) == number_count(lanes, number)
  }

  lanes.flat_map(blocks => blocks.flat_map(block => block.pieces.map(piece => piece.number)))
}

pub fn Tray.loose_lane(self) -> Size { @lanes.size - 1 }

pub fn Tray.has(self, place: Place) -> Bool {
  place.lane < @lanes.size and place.block < @lanes[place.lane].size
}

pub fn Tray.block(self, place: Place) -> read Block {
  require @has(place)

  @lanes[place.lane][place.block]
}

pub fn Tray.piece_at(self, face: Face) -> read Piece {
  require @has(face.place)

  block = @block(face.place)
  block.pieces[block.outer_index(face.side)]
}

pub fn Tray.pieces(self) -> List<Piece> {
  @lanes.flat_map(blocks => blocks.flat_map(block => block.pieces))
}

pub fn Tray.pieces_in(self, lane: Size) -> List<Piece> {
  require lane < @lanes.size

  claim result.sum(piece => piece.shape.length) == core_in(@lanes[lane])

  @lanes[lane].flat_map(block => block.pieces)
}

pub fn total_length(blocks: [Block]) -> Int {
  claim result == core_in(blocks)

  blocks.sum(block => block.length())
}

// The length of a run that none of its pieces accounts for.
pub fn Tray.missing(self, run: Size) -> Int {
  require run < @loose_lane()

  claim result >= 0
  claim result + core_in(@lanes[run]) == @markers[run + 1] - @markers[run]

  @markers[run + 1] - @markers[run] - total_length(@lanes[run])
}

// How much more a lane can take. The loose one has no limit.
pub fn Tray.room(self, lane: Size) -> Int? {
  if lane < @loose_lane() { @missing(lane) } else { none }
}

// The length that's missing from all the runs together. It's none until there's a run.
pub fn Tray.total_missing(self) -> Int? {
  spec runs = @lanes[..@lanes.size - 1]
  claim if @markers is [top, .., bottom] {
    result is some(total) and total + runs.sum(blocks => core_in(blocks)) == bottom - top
  } else {
    result is none
  }

  if @loose_lane() == 0 { return none }

  var total = 0
  for run in 0..@loose_lane() { total += @missing(run) }

  total
}

// Refuses to add this much to a run that has less than that missing.
fn Tray.check_room(self, lane: Size, added: Int) {
  if lane < @loose_lane() and added > @missing(lane) {
    fail Refusal.too_long(added - @missing(lane))
  }
}

// The lowest number that isn't in use.
fn Tray.free_number(self) -> Number {
  claim number_count(@lanes, result) == 0
  claim every lower in 1..result { number_count(@lanes, lower) == 1 }

  used = Set.of(numbers_in(@lanes))
  var number: Number = 1
  while used.has(number) { number += 1 }

  number
}

// Adds a piece at the end of the loose lane, and returns the number to write on it.
pub fn Tray.add_piece(edit self, take shape: Shape) -> Number {
  spec end = Place { lane: (old @lanes).size - 1, block: (old @lanes)[(old @lanes).size - 1].size }
  claim @lanes[end.lane][end.block].pieces == [Piece { number: result, shape }]
  claim without(@lanes, end) == old @lanes and @markers == old @markers
  claim @rulings == old @rulings

  // It's the lowest number that wasn't in use.
  claim number_count(old @lanes, result) == 0
  claim every lower in 1..result { number_count(old @lanes, lower) == 1 }

  number = @free_number()
  loose = @loose_lane()
  @lanes[loose].push(Block { pieces: [Piece { number, shape }] })
  number
}

// Takes a block out, and puts it back so that it ends up at `to`.
pub fn Tray.move(edit self, from: Place, to: Place) {
  require @has(from), to.lane < @lanes.size
  require to.block <= @lanes[to.lane].size - if to.lane == from.lane { 1 } else { 0 }

  // It's refused only if there's no room, and then nothing changes.
  claim fails
    == old (to.lane != from.lane
      and to.lane < @loose_lane()
      and @block(from).length() > @missing(to.lane))
  claim if fails { self == old self }

  // The block arrives whole, and the others keep their order.
  claim if succeeds {
    @lanes[to.lane][to.block] == (old @lanes)[from.lane][from.block]
  }

  claim if succeeds { without(@lanes, to) == without(old @lanes, from) }
  claim @markers == old @markers and @rulings == old @rulings

  if to.lane != from.lane { @check_room(to.lane, @block(from).length()) }
  block = @lanes[from.lane].remove(from.block)
  @lanes[to.lane].insert(to.block, block)
}

spec fn without(lanes: [List<Block>], place: Place) -> [List<Block>] {
  lanes.with_item_at(place.lane, lanes[place.lane].without(place.block))
}

pub fn Tray.flip(edit self, place: Place) {
  require @has(place)

  claim @lanes[place.lane][place.block] == (old @lanes)[place.lane][place.block].flipped()
  claim without(@lanes, place) == without(old @lanes, place) and @markers == old @markers
  claim @rulings == old @rulings

  @lanes[place.lane][place.block] = @block(place).flipped()
  prove every pair in @rulings { can_rule_out(@lanes, pair) } by {
    counts_without(old @lanes, place, pair)
    counts_without(@lanes, place, pair)
    flip_adds_no_fit((old @lanes)[place.lane][place.block], pair)
  }
}

// Where the upper of two blocks ends up, if the one at `from` is brought to either end of the
// other.
pub fn pair_place(from: Place, target: Place) -> Place {
  is_from_above = from.lane == target.lane and from.block < target.block
  if is_from_above { Place { ..target, block: target.block - 1 } } else { target }
}

pub spec fn would_overfill(tray: Tray, from: Place, lane: Size) -> Bool {
  require tray.has(from), lane < tray.lanes.size

  lane != from.lane
    and lane + 1 < tray.markers.size
    and core_in(tray.lanes[lane]) + core_in([tray.lanes[from.lane][from.block]])
      > tray.markers[lane + 1] - tray.markers[lane]
}

// Whether the only difference is that the mate's block has been taken out, and put back whole with
// the mate against the target. So the other blocks keep their order, and the way that they face.
pub spec fn is_brought(before: Tray, after: Tray, mate: Face, target: Face) -> Bool {
  require before.has(mate.place), before.has(target.place), mate.place != target.place

  (from, lane) = (mate.place, target.place.lane)
  block = before.lanes[from.lane][from.block]
  turned = if mate.side == target.side { block.flipped() } else { block }

  // This is where the target's block is among those that are left.
  left = target.place.block
    - if from.lane == lane and from.block < target.place.block { 1 } else { 0 }
  at = if target.side is :top { left } else { left + 1 }
  rest = without(before.lanes, from)
  after.lanes.size == rest.size
    and after.lanes[lane] == rest[lane][..at] + [turned] + rest[lane][at..]
    and (every other in 0..rest.size { other == lane or after.lanes[other] == rest[other] })
    and after.markers == before.markers
    and after.rulings == before.rulings
}

// Moves the mate's block, and flips it if need be, so that the two ends touch.
pub fn Tray.bring(edit self, mate: Face, target: Face) {
  require @has(mate.place), @has(target.place), mate.place != target.place

  // It's refused only if there's no room, and then nothing changes.
  claim fails == old would_overfill(self, mate.place, target.place.lane)
  claim if fails { self == old self } else { is_brought(old self, self, mate, target) }

  upper = pair_place(mate.place, target.place)
  to = if target.side is :top { upper } else { Place { ..upper, block: upper.block + 1 } }
  @move(mate.place, to)
  if mate.side == target.side { @flip(to) }
}

// Rules out the join of two blocks' ends, or takes that back.
pub fn Tray.toggle_ruling(edit self, one: Face, other: Face) {
  require @has(one.place), @has(other.place), one.place != other.place

  spec ends = old Pair.of(@piece_at(one).end_name(one.side), @piece_at(other).end_name(other.side))
  claim every each: Pair {
    @rulings.has(each) == ((old @rulings).has(each) != (each == ends))
  }

  claim @lanes == old @lanes and @markers == old @markers

  pair = Pair.of(@piece_at(one).end_name(one.side), @piece_at(other).end_name(other.side))
  proof ends_apart(self, one, other)
  if @rulings.has(pair) { @rulings.swap_remove(pair) } else { @rulings.add(pair) }
}

// Confirms that this block fits the next one in its lane, which makes them one block. That takes
// back any ruling against their join.
pub fn Tray.confirm_fit(edit self, place: Place) {
  require @has(place), place.block + 1 < @lanes[place.lane].size

  claim is_fused(old @lanes, @lanes, place) and @markers == old @markers

  spec upper = (old @lanes)[place.lane][place.block].pieces
  spec fit =
    Pair.between(upper[upper.size - 1], (old @lanes)[place.lane][place.block + 1].pieces[0])
  claim every each: Pair {
    @rulings.has(each) == ((old @rulings).has(each) and each != fit)
  }

  below = Face { place: Place { ..place, block: place.block + 1 }, side: :top }
  pair = Pair.between(@piece_at(Face { place, side: :bottom }), @piece_at(below))
  @rulings.swap_remove(pair)
  lower = @lanes[place.lane].remove(place.block + 1)
  @lanes[place.lane][place.block].pieces.append(lower.pieces)
  prove every each in @rulings { can_rule_out(@lanes, each) } by {
    fusing_keeps_rulings(old @lanes, @lanes, place, each)
  }
}

// Breaks a block in two, leaving `count` pieces in the upper one.
pub fn Tray.release_fit(edit self, place: Place, count: Size) {
  require @has(place), 0 < count < @lanes[place.lane][place.block].pieces.size

  claim is_fused(@lanes, old @lanes, place) and @markers == old @markers
  claim @rulings == old @rulings
  claim @lanes[place.lane][place.block].pieces.size == count

  pieces = copy @block(place).pieces
  @lanes[place.lane][place.block] = Block { pieces: pieces[..count] }
  @lanes[place.lane].insert(place.block + 1, Block { pieces: pieces[count..] })
  prove every pair in @rulings { can_rule_out(@lanes, pair) } by {
    fusing_keeps_rulings(@lanes, old @lanes, place, pair)
  }
}

// Whether the only difference is that the block at `place` and the next one have become one.
spec fn is_fused(apart: [List<Block>], fused: [List<Block>], place: Place) -> Bool {
  (lane, at) = (place.lane, place.block)
  fused[lane][at].pieces == apart[lane][at].pieces + apart[lane][at + 1].pieces
    and without(fused, place) == without(without(apart, place), place)
}

// Corrects the measurements of one of a block's pieces.
pub fn Tray.correct(edit self, place: Place, index: Size, take shape: Shape) {
  require @has(place), index < @lanes[place.lane][place.block].pieces.size

  spec before = (old @lanes)[place.lane][place.block].pieces
  spec others = core_in((old @lanes)[place.lane]) - before[index].shape.length

  // It's refused exactly when the piece is in a run that would overfill, and then nothing changes.
  claim fails
    == (place.lane + 1 < @markers.size
      and others + shape.length > @markers[place.lane + 1] - @markers[place.lane])
  claim if fails { self == old self }
  claim if shape.length <= before[index].shape.length { succeeds }
  claim if succeeds {
    @lanes[place.lane][place.block].pieces
      == before.with_item_at(index, Piece { ..before[index], shape })
  }

  claim without(@lanes, place) == without(old @lanes, place) and @markers == old @markers
  claim @rulings == old @rulings

  @check_room(place.lane, shape.length - @block(place).pieces[index].shape.length)
  @lanes[place.lane][place.block].pieces[index].shape = shape
}

// Whether one piece has become two that total its length, in its place in its block, and no other
// piece or marker has changed.
pub spec fn is_broken(before: Tray, after: Tray, place: Place, index: Size) -> Bool {
  if not (before.has(place) and after.has(place)) { return false }

  (was, now) =
    (before.lanes[place.lane][place.block].pieces, after.lanes[place.lane][place.block].pieces)
  index < was.size
    and now.size == was.size + 1
    and now == was[..index] + [now[index], now[index + 1]] + was[index + 1..]
    and now[index].shape.length + now[index + 1].shape.length == was[index].shape.length
    and without(after.lanes, place) == without(before.lanes, place)
    and after.markers == before.markers
}

// Breaks one of a block's pieces this far from its end A, and returns the number to write on the
// part with end B. Both parts stay in the block, so their fit is confirmed.
pub fn Tray.break_piece(
  edit self,
  place: Place,
  index: Size,
  distance: Length,
  face: End,
) -> Number {
  require @has(place), index < @lanes[place.lane][place.block].pieces.size
  require distance < @lanes[place.lane][place.block].pieces[index].shape.length

  // It's never refused, and no lane gains or loses any core.
  claim succeeds and is_broken(old self, self, place, index)
  claim every lane in 0..@lanes.size { core_in(@lanes[lane]) == core_in((old @lanes)[lane]) }

  // The parts face as the piece did, with its old ends outermost.
  spec whole = (old @lanes)[place.lane][place.block].pieces[index]
  claim {
    now = @lanes[place.lane][place.block].pieces
    (with_a, with_b) = if whole.is_flipped {
      (now[index + 1], now[index])
    } else {
      (now[index], now[index + 1])
    }

    with_a == Piece { ..whole, shape: Shape { length: distance, a: whole.shape.a, b: face } }
      and (with_b.number, with_b.is_flipped) == (result, whole.is_flipped)
      and (with_b.shape.a, with_b.shape.b) == (face, whole.shape.b)
  }

  // It's the lowest number that wasn't in use.
  claim number_count(old @lanes, result) == 0
  claim every lower in 1..result { number_count(old @lanes, lower) == 1 }

  // The ends that were there have just the rulings that they had, and the break has none.
  claim every one: EndName, other: EndName {
    @rulings.has(Pair.of(one, other))
      == (former_name(one, whole.number, result) is some(first)
        and former_name(other, whole.number, result) is some(second)
        and (old @rulings).has(Pair.of(first, second)))
  }

  number = @free_number()
  pieces = copy @block(place).pieces
  parts = pieces[index].parts(distance, face, number)
  @lanes[place.lane][place.block] = Block { pieces: pieces[..index] + parts + pieces[index + 1..] }

  // The old end B is on the new piece now, and its rulings go with it.
  end_b = EndName { number: pieces[index].number, letter: :b }
  @rulings = Set.of(@rulings.map(pair => pair.renamed(end_b, EndName { number, letter: :b })))
  prove every pair in old @rulings {
    can_rule_out(@lanes, after_break(pair, whole.number, number))
  } by {
    breaking_keeps_rulings(old @lanes, @lanes, place, index, number, pair)
  }

  number
}

// What an end was called before a piece broke. It's none for the two faces of the break.
spec fn former_name(name: EndName, broken: Number, added: Number) -> EndName? {
  match name.letter {
    :a => if name.number == added { none } else { name }
    :b if name.number == added => EndName { number: broken, letter: :b }
    :b => if name.number == broken { none } else { name }
  }
}

// Removes a piece that was entered by mistake. Its fits have to be released first. Its rulings go
// with it, since a new piece may get its number.
pub fn Tray.remove_piece(edit self, place: Place) {
  require @has(place)

  claim fails == ((old @lanes)[place.lane][place.block].pieces.size > 1)
  claim if fails { self == old self } else { @lanes == without(old @lanes, place) }
  claim @markers == old @markers

  spec removed = (old @lanes)[place.lane][place.block].pieces[0].number
  claim if succeeds {
    every pair: Pair {
      @rulings.has(pair)
        == ((old @rulings).has(pair)
          and pair.first.number != removed
          and pair.second.number != removed)
    }
  }

  if @block(place).pieces.size > 1 { fail Refusal.is_fitted }
  number = @lanes[place.lane].remove(place.block).pieces[0].number
  @rulings.retain(pair => not pair.names(number))
  prove every pair in @rulings { can_rule_out(@lanes, pair) } by {
    counts_without(old @lanes, place, pair)
  }
}

// How many times the lanes hold this very block, with the same pieces facing the same way.
spec fn block_count(lanes: [List<Block>], wanted: Block) -> Int {
  lanes.sum(blocks => blocks.count(block => block == wanted))
}

// A marker outside the others adds an empty run, and one between them splits a run.
pub fn Tray.add_marker(edit self, depth: Depth) {
  claim fails == (old @markers).has(depth)
  claim if fails { self == old self } else { is_permutation(@markers, old @markers + [depth]) }
  claim every block: Block { block_count(@lanes, block) == block_count(old @lanes, block) }
  claim @rulings == old @rulings

  if @markers.has(depth) { fail Refusal.marker_exists }
  at = @markers.find_where(marker => marker > depth) else @markers.size
  if 0 < at < @markers.size {
    parts = split(@lanes[at - 1], depth - @markers[at - 1], @markers[at] - depth)
    @lanes[at - 1] = parts.above
    @lanes.insert(at, parts.below)
    @lanes[@lanes.size - 1].append(parts.across)
    prove every pair: Pair { fit_count(@lanes, pair) == fit_count(old @lanes, pair) }
  } else if not @markers.is_empty() {
    @lanes.insert(if at == 0 { 0 } else { at - 1 }, [])
  }

  @markers.insert(at, depth)
}

data Split { above: List<Block>, across: List<Block>, below: List<Block> }

// Keeps as many blocks above a new marker as fit there, and puts the rest below. If they don't fit
// there either, the first of them lies across the marker.
fn split(blocks: [Block], room_above: Int, room_below: Int) -> Split {
  proved require room_above >= 0, room_below >= 0, core_in(blocks) <= room_above + room_below

  claim result.above + result.across + result.below == blocks
  claim core_in(result.above) <= room_above and core_in(result.below) <= room_below

  // No more would fit above, and a block lies across only if it won't fit below either.
  spec rest = blocks[result.above.size..]
  claim rest.is_empty() or core_in(blocks[..result.above.size + 1]) > room_above
  claim result.across.size == if core_in(rest) > room_below { 1 } else { 0 }

  var filled = 0
  for at, block in blocks {
    invariant filled == core_in(blocks[..at]) and filled <= room_above

    filled += block.length()
    if filled > room_above {
      end = if total_length(blocks[at..]) > room_below { at + 1 } else { at }
      return Split { above: blocks[..at], across: blocks[at..end], below: blocks[end..] }
    }
  }

  Split { above: blocks, across: [], below: [] }
}

// Gives a marker another depth, and leaves every piece where it is.
pub fn Tray.correct_marker(edit self, from: Depth, to: Depth) {
  spec wanted = (old @markers).map(marker => if marker == from { to } else { marker })
  claim @lanes == old @lanes and @rulings == old @rulings
  claim @markers == if succeeds { wanted } else { old @markers }

  // It's refused exactly when it would change nothing, or would leave a run with no length or with
  // too little for its pieces.
  claim succeeds
    == ((old @markers).has(from) and to != from and every run in 0..wanted.size - 1 {
      wanted[run] < wanted[run + 1] and core_in(@lanes[run]) <= wanted[run + 1] - wanted[run]
    })

  claim if fails :overfills(run, excess) {
    excess > 0 and excess == core_in(@lanes[run]) - (wanted[run + 1] - wanted[run])
  }

  at = @markers.find(from) else fail Refusal.no_such_marker
  if to == from { fail Refusal.same_depth }

  // Only the run that the marker moves into gets shorter.
  (neighbor, run) = if to < from { (at - 1, at - 1) } else { (at + 1, at) }
  if @markers.get(neighbor) is some(limit) {
    shift = (to - from).abs()
    if shift >= (limit - from).abs() { fail Refusal.reaches_marker(limit) }
    if shift > @missing(run) { fail Refusal.overfills(run, shift - @missing(run)) }
  }

  @markers[at] = to
}

// The runs on both sides of the marker become one. If there's only one, its blocks go loose.
pub fn Tray.remove_marker(edit self, depth: Depth) {
  claim succeeds == (old @markers).has(depth)
  claim if fails { self == old self } else { is_permutation(@markers + [depth], old @markers) }
  claim every block: Block { block_count(@lanes, block) == block_count(old @lanes, block) }
  claim @rulings == old @rulings

  at = @markers.find(depth) else fail Refusal.no_such_marker
  if 0 < at < @markers.size - 1 {
    blocks = @lanes.remove(at)
    @lanes[at - 1].append(blocks)
  } else if @markers.size > 1 {
    blocks = @lanes.remove(if at == 0 { 0 } else { at - 1 })
    @lanes[@lanes.size - 1].append(blocks)
  }

  _ = @markers.remove(at)
}
