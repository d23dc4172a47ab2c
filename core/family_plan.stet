// Breaks the setting up of a family's stored member into choices.
//
// It follows a Plan's steps, and keeps track of the symmetries that leave the pieces so far as they
// are. While those move any of a step's free squares, the step takes one orbit of them at a time,
// and chooses a family of patterns there. That usually leaves fewer symmetries. What remains of the
// step is then a plain choice of a subset, as it would be in a game with none.

import ./census { Census, Row }
import ./combined_symmetries { CombinedSymmetries, Stabilizer }
import ./description { Description, Refusal, usable_sets }
import ./layout { Layout }
import ./orbits { Shape }
import ./plan {
  Plan, Region, State, Step, check_word_count, keep_to, no_positions, plan_for, sets_with_room,
}
import ./subsets { binomial, each_bit }

// `start` is none if the description rules out every position before any choice is made.
pub type FamilyPlan {
  pub readonly symmetries: CombinedSymmetries,
  pub readonly layout: Layout,
  pub readonly steps: List<FamilyStep>,
  pub readonly start: Stage?,

  // Every shape that an orbit can have, by the symmetries that act and those that fix its start.
  pub readonly shapes: Map<(Stabilizer, Stabilizer), Shape>,
}

// A stage knows its own room, so `rules` has no region, and only keeps the tallies.
pub data FamilyStep { rules: Step, region: Region?, squares: Census }

// All that later choices need to know about earlier ones.
pub data Stage {
  at: Size,  // The step that's under way.
  state: State,
  stabilizer: Stabilizer,
  taken: Census = Census {},  // The pieces in regions that later steps use.
  ahead: Census = Census {},  // The free squares that this step has yet to decide on.
}

// The choices at a stage, which are none if `least` is the larger. With a shape, each is one of its
// classes. Without one, each is a count of pieces, and ends the step.
pub data Choices { shape: Size?, least: Int, most: Int }

// The description has to be valid.
pub fn FamilyPlan.new(game: Description, max_effort: Size) -> FamilyPlan fails Refusal {
  claim if fails { fails :too_many_symmetries | :too_intricate }

  symmetries = CombinedSymmetries(game)
  layout = Layout(symmetries, game.board_size)
  plan = plan_in_layout(game, layout, max_effort)

  var steps = List<FamilyStep>()
  for step in take plan.steps {
    region = step.region
    var squares = Census {}
    if region is some(Region { word, id, squares: bits, .. }) {
      each_bit(bits, bit => squares.add(id, layout.words[word].stabilizer(bit), 1))
    }

    steps.push(FamilyStep { rules: Step { ..step, region: none }, region, squares })
  }

  var start: Stage? = none
  if plan.start is some(State { tallies, .. }) {
    state = State { tallies, occupied: [] }
    var stage = Stage { at: 0, state, stabilizer: symmetries.whole() }
    stage.begin(steps)
    start = stage
  }

  FamilyPlan { shapes: shapes_on(game.board_size, symmetries), symmetries, layout, steps, start }
}

// Room is looked for in the board's own words, which may be fewer than the layout's.
fn plan_in_layout(game: Description, layout: Layout, max_effort: Size) -> Plan fails Refusal {
  claim if fails { fails :too_intricate }
  claim if succeeds { keep_to(result.steps, layout.sets_of(usable_sets(game))) }

  sets = sets_with_room(game, max_effort) else return no_positions
  check_word_count(game, layout.words.size, max_effort)
  plan_for(game, layout.sets_of(sets), max_effort)
}

fn shapes_on(
  board_size: Size,
  symmetries: CombinedSymmetries,
) -> Map<(Stabilizer, Stabilizer), Shape> {
  var of_squares = Set<Stabilizer>()
  for square in 0..board_size { of_squares.add(symmetries.fixing(square)) }

  var shapes = Map<(Stabilizer, Stabilizer), Shape>()
  var reached: List<Stabilizer> = [symmetries.whole()], done = 0
  while done < reached.size {
    acting = reached[done]
    for of_square in of_squares {
      fixing = of_square & acting
      if fixing == acting or shapes.has((acting, fixing)) { continue }
      shape = Shape(symmetries, acting, fixing)
      for class in shape.classes { reached.push_unique(class.outcome.stabilizer) }
      shapes[(acting, fixing)] = shape
    }

    done += 1
  }

  shapes
}

// Finds the free squares of the step that a stage has come to. The region's pieces are handed on to
// the one that has its squares for later groups.
fn Stage.begin(edit self, steps: [FamilyStep]) {
  @ahead = Census {}
  step = steps.get(@at) else return
  region = step.region else return
  @ahead = step.squares.under(@stabilizer)
  for Row { stabilizer, count, .. } in @taken.remove_region(region.id) {
    @ahead.add(region.id, stabilizer, -count)
    @add_pieces(region, stabilizer, count)
  }

  @skip_if_full(step)
}

fn Stage.add_pieces(edit self, region: Region, stabilizer: Stabilizer, count: Size) {
  if region.next_id is some(id) { @taken.add(id, stabilizer, count) }
}

// If a step can place no more pieces, there's nothing to decide about its other orbits.
fn Stage.skip_if_full(edit self, step: FamilyStep) {
  if step.rules.choices(@state).1 <= 0 { @ahead = Census {} }
}

// This rises with every choice.
pub fn Stage.progress(self) -> Int { @at * 65 + 64 - @ahead.size() }

// The largest orbits go first, since a piece there leaves the fewest symmetries. Changing this
// order, or that of a shape's classes, would change the numbers and spoil saved tables.
fn Stage.next_orbit(self) -> Stabilizer? {
  fixing = try @ahead.smallest_stabilizer()
  if fixing == @stabilizer { none } else { fixing }
}

pub fn FamilyPlan.choices(self, stage: Stage) -> Choices {
  step = @steps[stage.at]
  (least, most) = step.rules.choices(stage.state)
  if step.region is none { return Choices { shape: none, least, most } }

  room = stage.ahead.size()
  fixing = stage.next_orbit() else return Choices { shape: none, least, most: min(most, room) }
  id = @shapes.position((stage.stabilizer, fixing)) else panic("every shape was found")
  shape = @shapes[(stage.stabilizer, fixing)]
  fewest = least - (room - shape.movers.size)
  Choices {
    shape: id,
    least: shape.classes.partition_point(class => class.outcome.count < fewest),
    most: shape.classes.partition_point(class => class.outcome.count <= most) - 1,
  }
}

// Returns in how many ways one of a stage's choices can be made, and the stage that it leads to.
pub fn FamilyPlan.after(self, stage: Stage, choice: Size) -> (Int, Stage) {
  step = @steps[stage.at]
  if step.region is some(region) and stage.next_orbit() is some(fixing) {
    return stage.after_orbit(step, region, @shapes[(stage.stabilizer, fixing)], choice)
  }

  var next = Stage {
    at: stage.at + 1,
    state: step.rules.after(stage.state, choice),
    stabilizer: stage.stabilizer,
    taken: stage.taken,
  }

  if step.region is some(region) { next.add_pieces(region, stage.stabilizer, choice) }
  next.begin(@steps)
  (if step.region is none { 1 } else { binomial(stage.ahead.size(), choice) }, next)
}

fn Stage.after_orbit(
  self,
  step: FamilyStep,
  region: Region,
  shape: Shape,
  choice: Size,
) -> (Int, Stage) {
  class = shape.classes[choice]
  var next = copy self
  for stabilizer in shape.stabilizers { next.ahead.add(region.id, stabilizer, -1) }
  if class.outcome.stabilizer != @stabilizer {
    next.stabilizer = class.outcome.stabilizer
    next.ahead = next.ahead.under(next.stabilizer)
    next.taken = next.taken.under(next.stabilizer)
  }

  for stabilizer in class.outcome.pieces { next.add_pieces(region, stabilizer, 1) }
  for quota in step.rules.quotas { next.state.tallies[quota.tally] += class.outcome.count }
  next.skip_if_full(step)
  (class.patterns.size, next)
}

// Stages that are yet to be left, each with a value.
pub type Frontier<T: Owned> { layers: Map<Int, Map<Stage, T>> }

pub fn Frontier.new() -> Frontier<T> { Frontier { layers: Map() } }

pub fn Frontier.get_or_insert(edit self, take stage: Stage, take value: T) -> edit T {
  @layers.get_or_insert(stage.progress(), Map()).get_or_insert(stage, value)
}

// Removes the stages that have made the least progress, which no other stage here can lead to.
pub fn Frontier.pop(edit self) -> Map<Stage, T>? { @layers.swap_remove(try @layers.keys().min()) }
