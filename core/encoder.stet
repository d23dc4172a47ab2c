// Finds the number of a compact game's position, in few instructions and with hardly a branch that
// depends on where the pieces are.
//
// Each junction has a link for every count that its layer can have on the board and in reserve, so
// finding one takes no search. A count that isn't allowed leads outside the links of its layer, or
// of the next one.

part proofs/encoder

import ./layers { Board, Layer, Shift, Slot, WordIndex, max_words }
import ./position { Position }
import ./short_subsets { short_rank_of }
import ./subsets {
  choose, choose_one, counts_agree, from_square, gap_adds_nothing, is_within, next_piece,
  rank_below, rank_of,
}

// A layer is open if its group may stand anywhere in the word, and else it's fenced. The plan has
// the open ones last, and they take less work.
type Reach = fenced | open

const max_fenced = 8
const max_open = 12

const max_links = 4096
const nowhere = u16.max_value()

// Within these ranges a sum over all layers can't overflow, so it needs no test. A game that's
// beyond them, whose table would take tens of terabytes, uses the general tables.
type Weight = Int where 0 <= it < 1 << 45
type Offset = Int where -(1 << 56) < it < 1 << 56
type Share = Int where 0 <= it < 1 << 58

type LinkCount = Int where 0 <= it <= max_links
type Held = u64 where it < 16

// A link adds `offset + rank * weight` to the number, and names the next junction's first link.
type Links {
  offsets: [Offset; max_links] = [0; max_links],
  weights: [Weight; max_links] = [0; max_links],
  nexts: [u16; max_links] = [nowhere; max_links],
}

// How many pieces a layer ranks without asking whether they're there. `unused` follows the last.
table Depth | pieces: Int {
  one       | 1
  two       | 2
  four      | 4
  unused    | 0
}

// How to read one layer from a position.
type LayerReader {
  depth: Depth = :unused,
  slot: Slot = 0,
  word: WordIndex = 0,
  outside: u64 = 0,
  watched: u64 = 0,  // The slot's bits, less those that other layers read.
  reserve_shift: Shift = 0,
  reserve_mask: Held = 0,
  count_step: LinkCount = 0,  // How far apart a junction's links for two counts on the board are.
  links_end: LinkCount = 0,

  // These stand in for the links if the game's counts are fixed.
  only_count: Int = 0,
  only_weight: Weight = 0,
}

// Each style has its own copy of the code, which leaves out what its games don't need.
table Style     | has_links: Bool | has_reserves: Bool | is_wide: Bool {
  fixed         | false           | false              | false
  varied        | true            | false              | false
  with_reserves | true            | true               | false
  wide          | true            | false              | true
  any           | true            | true               | true
}

table style_for(is_wide: Bool, has_reserves: Bool, is_fixed: Bool) -> Style {
  false | false | true  => :fixed
  false | false | false => :varied
  false | true  | _     => :with_reserves
  true  | false | _     => :wide
  true  | true  | _     => :any
}

pub type Encoder {
  style: Style,
  unread_reserves: u64,
  unread_slots: List<Slot>,
  only_offset: Offset,  // If the counts are fixed, this is the sum of the links' offsets.
  links: Box<Links>,
  fenced: [LayerReader; max_fenced],
  open: [LayerReader; max_open],
}

// Returns none if the game is too large for an Encoder.
pub fn encoder_for(layers: [Layer], empty: Position) -> Encoder? {
  fenced_count = (layers.find_last_where(layer => not is_open(layer, empty)) else -1) + 1
  if fenced_count > max_fenced or layers.size - fenced_count > max_open { return none }

  var fenced = [LayerReader {}; max_fenced], open = [LayerReader {}; max_open]
  var links = Box.of(Links {}), links_end = 0, read_reserves: u64 = 0
  for at, layer in layers {
    reader = try reader_for(layer, layers, links_end)
    off_board = if at < fenced_count { 0 } else { 64 - layer.squares.count_ones() }
    next_spacing = layers.get(at + 1).map(next => spacing(next)) else 0
    try links.add(layer, reader, links_end, off_board, next_spacing)
    links_end = reader.links_end
    read_reserves |= reader.reserve_mask << reader.reserve_shift
    if at < fenced_count { fenced[at] = reader } else { open[at - fenced_count] = reader }
  }

  is_fixed = layers.size == empty.group_count
    and layers.all(layer => layer.junctions is [junction] and junction.branches.size == 1)

  style = style_for(empty.word_count > 1, read_reserves != 0, is_fixed)
  var unread_slots = List<Slot>()
  for slot in 0..empty.group_count * empty.word_count {
    if not layers.any(layer => layer.slot == slot) { unread_slots.push(slot) }
  }

  only_offset = if style.has_links {
    0
  } else {
    links.offsets[..links_end].sum(offset => Int(offset))
  }

  Encoder {
    style,
    unread_reserves: ~read_reserves,
    unread_slots,
    only_offset: try Offset.of(only_offset),
    links,
    fenced,
    open,
  }
}

fn is_open(layer: Layer, empty: Position) -> Bool {
  layer.squares.count_ones() == empty.squares_in(layer.word)
}

// How far apart the first links of a layer's junctions are. Those between are for the reserve.
fn spacing(layer: Layer) -> Int { 1 << layer.most(branch => branch.held).bit_width() }

fn reader_for(layer: Layer, layers: [Layer], links_start: Int) -> LayerReader? {
  var read_squares: u64 = 0
  for other in layers {
    if other.slot == layer.slot { read_squares |= other.squares }
  }

  most = layer.most(branch => branch.count)
  count_step = try LinkCount.of(layer.junctions.size * spacing(layer))
  LayerReader {
    depth: Depth.all.first_where(depth => depth.pieces >= most) else :four,
    slot: layer.slot,
    word: layer.word,
    outside: ~layer.squares,
    watched: layer.squares | ~read_squares,
    reserve_shift: layer.reserve_shift(),
    reserve_mask: u64(spacing(layer) - 1),
    count_step,
    links_end: try LinkCount.of(links_start + (most + 1) * count_step),
    only_count: most,
    only_weight: try Weight.of(layer.junctions[0].branches[0].weight),
  }
}

// Returns none if a number is out of its range. An open layer doesn't mask the bits that are off
// the board, so they count as room for a piece that isn't there.
fn Links.add(
  edit self,
  layer: Layer,
  reader: LayerReader,
  start: Int,
  off_board: Int,
  next_spacing: Int,
) -> ()? {
  for index, junction in layer.junctions {
    first_link = start + index * Int(reader.reserve_mask + 1)
    for branch in junction.branches {
      // The branch's last number has to be in range too, or a Share might not be.
      _ = try Offset.of(branch.offset + branch.ways * branch.weight)
      surplus = surplus_rank(reader.depth, branch.count, junction.room + off_board)
      link = first_link + branch.count * reader.count_step + branch.held
      @offsets[link] = try Offset.of(branch.offset - try branch.weight.checked_mul(surplus))
      @weights[link] = try Weight.of(branch.weight)
      @nexts[link] = u16(try LinkCount.of(reader.links_end + branch.next * next_spacing))
    }
  }

  ()
}

// Returns a position's number among those of its turn. It has to have the game's shape.
pub inline fn Encoder.number_of(self, position: Position) -> Int? {
  if (position.reserves & @unread_reserves) != 0 or not position.spill.is_empty() { return none }

  match @style {
    :fixed => @read_fixed(position)
    :varied => @read_varied(position)
    :with_reserves => @read_with_reserves(position)
    :wide => @read_wide(position)
    :any => @read_any(position)
  }
}

// These are `simd` for the sake of the bit instructions that come with AVX2.
simd fn Encoder.read_fixed(self, position: Position) -> Int? { @read(position, :fixed) }
simd fn Encoder.read_varied(self, position: Position) -> Int? { @read(position, :varied) }

simd fn Encoder.read_with_reserves(self, position: Position) -> Int? {
  @read(position, :with_reserves)
}

simd fn Encoder.read_wide(self, position: Position) -> Int? { @read(position, :wide) }
simd fn Encoder.read_any(self, position: Position) -> Int? { @read(position, :any) }

// The layers are written out in place of a loop. That saves a quarter of the instructions, and
// gives each layer its own branches, which go the same way for every position.
inline fn Encoder.read(self, position: Position, style: Style) -> Int? {
  if style.is_wide and @unread_slots.any(slot => position.boards[slot] != 0) { return none }

  var sum = Sum { number: if style.has_links { 0 } else { @only_offset } }
  _ = sum.add_four(position, @links, @fenced[..4], style, :fenced)
    and sum.add_four(position, @links, @fenced[4..], style, :fenced)

  if sum.junction == nowhere { return none }
  _ = sum.add_four(position, @links, @open[..4], style, :open)
    and sum.add_four(position, @links, @open[4..8], style, :open)
    and sum.add_four(position, @links, @open[8..], style, :open)

  if sum.junction == nowhere { none } else { sum.number }
}

// What the layers so far come to. Its methods return whether to go on to the next layer. Their
// style and reach are only folded in if they're passed as arguments, and not if they're fields.
type Sum { number: Int, junction: u16 = 0, occupied: Board = [0; max_words] }

inline fn Sum.add_four(
  edit self,
  position: Position,
  links: Links,
  readers: [LayerReader],
  style: Style,
  reach: Reach,
) -> Bool {
  @add(position, links, readers[0], style, reach)
    and @add(position, links, readers[1], style, reach)
    and @add(position, links, readers[2], style, reach)
    and @add(position, links, readers[3], style, reach)
}

// Each depth has its own copy of the code.
inline fn Sum.add(
  edit self,
  position: Position,
  links: Links,
  reader: LayerReader,
  style: Style,
  reach: Reach,
) -> Bool {
  if reader.depth is :one {
    return @add_layer(position, links, reader, style, reach, :one)
  }

  if reader.depth is :two {
    return @add_layer(position, links, reader, style, reach, :two)
  }

  reader.depth is :four and @add_layer(position, links, reader, style, reach, :four)
}

inline fn Sum.add_layer(
  edit self,
  position: Position,
  links: Links,
  reader: LayerReader,
  style: Style,
  reach: Reach,
  depth: Depth,
) -> Bool {
  word = if style.is_wide { reader.word } else { 0 }

  // A square is closed if it's occupied, or outside the layer's squares.
  var pieces = position.boards[reader.slot], closed = @occupied[word]
  if reach is :fenced {
    closed |= reader.outside
    if style.has_links { pieces &= reader.watched }
  }

  if (pieces & closed) != 0 { return @refuse() }
  @occupied[word] |= pieces
  closed |= pieces

  if not style.has_links {
    if pieces.count_ones() != reader.only_count { return @refuse() }
    @number += share(pieces, closed, reader.outside, depth, reader.only_weight)
    return true
  }

  var link = @junction + pieces.count_ones() * reader.count_step
  if style.has_reserves {
    link += Int((position.reserves >> reader.reserve_shift) & reader.reserve_mask)
  }

  if link >= reader.links_end { return @refuse() }
  @number += links.offsets[link]
  @number += share(pieces, closed, reader.outside, depth, links.weights[link])
  @junction = links.nexts[link]
  true
}

inline fn Sum.refuse(edit self) -> Bool {
  @junction = nowhere
  false
}

// Returns the pieces' rank times the weight. `closed` includes them. Up to the depth, a piece that
// isn't there counts as if it stood above the whole word, which `surplus_rank` undoes.
inline fn share(pieces: u64, closed: u64, outside: u64, depth: Depth, weight: Weight) -> Share {
  spec count = pieces.count_ones()
  claim if is_within(pieces, closed) and depth is not :unused and count <= depth.pieces {
    result == padded_rank(pieces, closed, 64, depth.pieces) * weight
  }

  proof first_terms(pieces, closed)
  var rank = open_below(pieces, closed)
  if depth is :one { return rank * weight }

  var left = without_lowest(pieces)
  proof one_more_term(pieces, closed, left, 1, rank)
  rank += pair_terms[open_below(left, closed)]
  if depth is :two { return rank * weight }

  if pieces.count_ones() > 4 {
    return rank_of_many(pieces, (~closed & ~outside) | pieces) * weight
  }

  for k in 2..4 {
    left = without_lowest(left)
    proof one_more_term(pieces, closed, left, k, rank)
    rank += terms[k][open_below(left, closed)]
  }

  proof all_are_ranked(pieces, closed, without_lowest(left), 4, rank)
  rank * weight
}

// The rank of the pieces below `end`, and the surplus for those that are missing up to a depth.
spec fn padded_rank(pieces: u64, closed: u64, end: Int, depth: Int) -> Int {
  opaque

  rank_below(pieces, ~closed | pieces, end)
    + missing_terms(pieces.count_ones(), depth, (~closed).count_ones())
}

spec fn missing_terms(count: Int, depth: Int, empty: Int) -> Int {
  decreases max(depth - count, 0)

  if depth <= count {
    0
  } else {
    missing_terms(count, depth - 1, empty) + choose(empty + depth - 1, depth)
  }
}

simd fn rank_of_many(pieces: u64, free: u64) -> Int {
  if u32.of(free) is some(short) {
    short_rank_of(u32(pieces), short)
  } else {
    rank_of(pieces, free)
  }
}

inline fn without_lowest(pieces: u64) -> u64 { pieces & (pieces -% 1) }

// Counts the squares below the lowest piece that aren't closed.
inline fn open_below(pieces: u64, closed: u64) -> Int { (~closed & (pieces -% 1)).count_ones() }

fn surplus_rank(depth: Depth, count: Int, room: Int) -> Int {
  claim result == missing_terms(count, depth.pieces, room - count)

  var surplus = 0
  for k in count..depth.pieces {
    surplus += terms[k][room - count]
    proof terms_are_binomials(k, room - count)
  }

  surplus
}

// terms[k][n] is what a piece adds to the rank if it has k pieces and n empty squares below it,
// which is C(n + k, k + 1).
const terms: [[u32; 65]; 4] = term_table()

type PairTerm = Int where 0 <= it < 4096
const pair_terms: [PairTerm; 65] = pair_term_table()

fn term_table() -> [[u32; 65]; 4] {
  var rows = [[u32(0); 65]; 4]
  for n in 1..=64 {
    rows[0][n] = u32(n)
    for k in 1..4 { rows[k][n] = rows[k][n - 1] + rows[k - 1][n] }
  }

  rows
}

fn pair_term_table() -> [PairTerm; 65] {
  var row = [PairTerm(0); 65]
  for n, term in terms[1] { row[n] = term }
  row
}
