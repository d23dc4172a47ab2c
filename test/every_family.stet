// Tries every member of every family of some games with symmetries, on all cores.
import numbering { Description, Group, Pool, Symmetry, count }
import random
import ../examples/games
import ../tests/builders { all_eight, ring_step, stones }
import ../tests/judge { Judge }
import ../tests/neighbors { neighbor }
import ../tests/plain_families { family_count }

fn try_in_full(name: Str, game: Description) {
  judge = Judge(game)
  if judge.numbers.total != family_count(game) { panic("a total is wrong") }

  // A family that's wrong gets no size.
  var sizes = List.filled(judge.numbers.total, 0)
  judge.numbers.fill(edit sizes, (number, stored) => {
    var rng = random.new(u64(number))
    is_right =
      judge.is_stored_at(number, stored) and judge.is_judged_rightly(neighbor(stored, edit rng))
    if is_right { judge.numbers.family_size(stored) else 0 } else { 0 }
  })

  if sizes.find(0) is some(number) {
    Console.print("{name}: number {number} is wrong")
    panic("a family or its neighbor was converted wrongly")
  }

  positions = count(Description { ..game, symmetries: [] })
  if sizes.sum() != positions { panic("the families' sizes don't add up") }
  Console.print("{name}: {sizes.size} families of {positions} positions")
}

fn main() {
  try_in_full("king and rook", games.rook_mate_ending())
  try_in_full("noughts and crosses", stones(2, all_eight(3)))
  try_in_full("only turned", stones(2, [Symmetry.quarter_turn(3)]))
  try_in_full("a ring of 16", stones(1, [ring_step(16)]))
  try_in_full("a ring of 12 in two colors", stones(2, [ring_step(12)]))
  try_in_full("any of 4 by 4", stones(1, all_eight(4)))

  men = Group { pieces: :between(2, 3), reserve: :up_to(1) }
  few_men = Pool { groups: [0, 1], pieces: :up_to(5) }
  morris = Description {
    ..games.morris_with_symmetries(),
    groups: [men, men],
    pools: [few_men],
    players: 1,
  }

  try_in_full("morris with five men", morris)

  xiangqi = games.mirrored(games.xiangqi_ending(), 9)
  no_horse = xiangqi.groups[..2].list() + xiangqi.groups[3..5].list()
  try_in_full("xiangqi on two words", Description { ..xiangqi, groups: no_horse })

  go = stones(2, all_eight(19))
  try_in_full("two stones on six words", Description {
    ..go,
    groups: List.filled(2, Group { pieces: :up_to(1) }),
  })
}
