// Breaks the setting up of a position into steps, each of which puts some of one group's pieces in
// its reserve or in one region of the board.
//
// When sets of squares overlap, the room that's left for a group depends on where the earlier ones
// stand. A region is a set of squares, within one word, that the remaining groups can't tell apart:
// each may use all of it or none of it. So all that matters to them is how many pieces it has.
// Regions merge as groups are finished, which keeps the number of states small.

part proofs/plan

import ./description { Count, Description, Group, Pool, Refusal, usable_sets }
import ./room { lacks_room }
import ./subsets { binomial, choose }

// `start` is none if the description rules out every position before any step is taken.
pub data Plan { start: State?, steps: List<Step> }

pub const no_positions = Plan { start: none, steps: [] }

pub data Step {
  group: Size,
  region: Region?,  // This is none for the reserve.
  least: Size,
  most: Size,
  quotas: List<Quota> = [],
}

pub data Region {
  word: Size,
  squares: u64,
  id: Size,
  next_id: Size?,  // The region that has these squares for later groups, if any may use them.
} where squares != 0

// The range that one of a state's tallies has to be in after a step.
pub data Quota { tally: Size, least: Size, most: Size, is_last: Bool }

// All that later steps need to know about earlier ones.
pub data State {
  tallies: List<Size>,  // The pieces so far of the current group, and then of each pool.
  occupied: List<u8>,   // The pieces in each region, by its id.
}

// Each choice copies a state, so one with hundreds of regions or dozens of pools costs more.
pub fn max_choices(max_effort: Size, regions: Size, tallies: Size) -> Int {
  max_effort / (1 + (regions + 8 * tallies) / 256)
}

// The description has to be valid. A plan can be far larger than its description, so this gives up
// as soon as `max_effort` wouldn't cover even one choice at each step.
pub fn Plan.new(game: Description, max_effort: Size) -> Plan fails Refusal {
  claim if fails { fails :too_intricate }

  // No step can put a piece on a blocked square.
  claim if succeeds {
    every step in result.steps {
      every square in 0..game.board_size {
        not (game.blocked.includes(square) and step.may_use(square))
      }
    }
  }

  sets = sets_with_room(game, max_effort) else return no_positions
  plan_for(game, sets, max_effort)
}

// Returns the squares that each group may use, or none if the pieces outnumber them.
pub fn sets_with_room(game: Description, max_effort: Size) -> List<List<u64>>? fails Refusal {
  claim if fails { fails :too_intricate }
  claim if succeeds and result is some(sets) { sets == usable_sets(game) }

  check_word_count(game, game.word_count(), max_effort)
  sets = usable_sets(game)
  if lacks_room(game, sets) { none } else { sets }
}

// Each word of each group's set takes a unit of effort, so call this before making the sets.
pub fn check_word_count(game: Description, word_count: Size, max_effort: Size) fails Refusal {
  if word_count > max_effort / max(game.groups.size, 1) { fail :too_intricate }
}

// Makes the plan for a game that has room. The groups' sets may be laid out in words in any way.
pub fn plan_for(game: Description, sets: [List<u64>], max_effort: Size) -> Plan fails Refusal {
  claim if fails { fails :too_intricate }
  claim if succeeds { keep_to(result.steps, sets) }

  tally_count = game.pools.size + 1

  // A group's regions depend on the groups after it, so the steps are found from last to first.
  var steps = List<Step>(), partition = List<Part>()
  for group in reverse placing_order(sets) {
    steps.append(steps_for(game, group, split_off(edit partition, sets[group])).reversed())
    if steps.size > max_choices(max_effort, partition.size, tally_count) { fail :too_intricate }
  }

  steps.reverse()
  add_pool_quotas(edit steps, game.pools)
  Plan { start: State.empty(tally_count, partition.size), steps }
}

// With the smallest set first, one that lies inside the later ones needs only one step a word.
// Changing this order would change the numbers, and spoil the tables that users have saved.
fn placing_order(sets: [List<u64>]) -> List<Size> {
  var groups = List<Size>.filled_by(sets.size, group => group)
  groups.sort_by(group => sets[group].sum(word => word.count_ones()))
  groups
}

fn State.empty(tallies: Size, regions: Size) -> State {
  State { tallies: List<Size>.filled(tallies, 0), occupied: List.filled(regions, u8(0)) }
}

// The squares of a region, whose id is its index in the partition.
type Part { word: Size, squares: u64 }

// Refines the later groups' partition until `squares` is made of whole regions, and returns those.
fn split_off(edit partition: List<Part>, squares: [u64]) -> List<Region> {
  claim every region in result { is_inside(region, squares) }

  var regions = List<Region>(), unshared = copy squares
  for next_id in 0..partition.size {
    word = partition[next_id].word
    inside = partition[next_id].squares & squares[word]
    if inside == 0 { continue }

    var id = next_id
    if inside != partition[next_id].squares {
      id = partition.size
      partition[next_id].squares &= ~inside
      partition.push(Part { word, squares: inside })
    }

    regions.push(Region { word, squares: inside, id, next_id })
    unshared[word] &= ~inside
  }

  for word, rest in unshared {
    if rest == 0 { continue }
    regions.push(Region { word, squares: rest, id: partition.size, next_id: none })
    partition.push(Part { word, squares: rest })
  }

  regions
}

fn steps_for(game: Description, group: Size, regions: [Region]) -> List<Step> {
  claim every step in result { step.group == group }
  claim every step in result {
    if step.region is some(region) { regions.has(region) }
  }

  Group { pieces, reserve, .. } = game.groups[group]
  var steps = List<Step>()

  // Even a group with nowhere to go needs a step, to enforce its count.
  if reserve.most() > 0 or regions.is_empty() {
    steps.push(Step { group, region: none, least: reserve.least(), most: reserve.most() })
  }

  for region in regions {
    most = min(pieces.most(), region.squares.count_ones())
    steps.push(Step { group, region, least: 0, most })
  }

  add_quota(edit steps, 0, pieces, _ => true)
  steps
}

// A pool with no groups gets no quota. If it wanted any pieces, it would have lacked room.
fn add_pool_quotas(edit steps: [Step], pools: [Pool]) {
  claim have_same_places(steps, old steps)

  for index, pool in pools {
    members = Set.of(pool.groups)
    add_quota(edit steps, index + 1, pool.pieces, step => members.has(step.group))
  }
}

// Holds the pieces of the steps that pass a test to a count. Each of those steps has to leave no
// more to be placed than the later ones have room for.
fn add_quota(edit steps: [Step], tally: Size, count: Count, is_counted: fn(Step) -> Bool) {
  claim have_same_places(steps, old steps)

  var least = count.least(), is_last = true
  for at in reverse 0..steps.size {
    if not is_counted(steps[at]) { continue }
    steps[at].quotas.push(Quota { tally, least, most: count.most(), is_last })
    least = max(least - steps[at].most, 0)
    is_last = false
  }
}

// Returns the fewest and the most pieces that this step can place. If it's stuck, the first is
// the larger.
pub fn Step.choices(self, state: State) -> (Int, Int) {
  claim if @region is some(region) { result.1 <= region.room(state) }

  var least: Int = @least, most: Int = @most
  if @region is some(region) { most = min(most, region.room(state)) }
  for quota in @quotas {
    least = max(least, quota.least - state.tallies[quota.tally])
    most = min(most, quota.most - state.tallies[quota.tally])
  }

  (least, most)
}

// In how many ways this step can place that many pieces.
pub fn Step.ways(self, state: State, pieces: Size) -> Int {
  claim result == if @region is some(region) { choose(region.room(state), pieces) } else { 1 }

  if @region is some(region) { binomial(region.room(state), pieces) } else { 1 }
}

// Returns the state after this step. Whatever no later step needs is reset to 0, so that states
// with the same future are equal.
pub fn Step.after(self, state: State, pieces: Size) -> State {
  var next = copy state
  for quota in @quotas {
    next.tallies[quota.tally] = if quota.is_last { 0 } else { state.tallies[quota.tally] + pieces }
  }

  if @region is some(region) {
    next.occupied[region.id] = 0
    if region.next_id is some(id) { next.occupied[id] += state.occupied[region.id] + u8(pieces) }
  }

  next
}

fn Region.room(self, state: State) -> Int { @squares.count_ones() - state.occupied[@id] }
