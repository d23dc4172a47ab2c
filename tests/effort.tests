// `max_effort` has to limit what any description can cost.
import numbering { Description, Group, Pool, count }
import tasks

fn pool_of_all(groups: Size) -> Pool {
  Pool { groups: List<Size>.filled_by(groups, group => group), pieces: :up_to(groups) }
}

// A unit of effort covers one step, with a quota for each of some thirty pools.
fn limits_for(max_effort: Size) -> tasks.Limits {
  tasks.Limits { memory: (2 << 20) + 2048 * max_effort }
}

test "many pools on a wide board are refused before they fill the memory" {
  game = Description {
    board_size: 64_000,
    groups: List.filled(10, Group { pieces: :exactly(1) }),
    pools: List.filled(500, pool_of_all(10)),
  }

  expect tasks.isolated(limits_for(10_000), () => count(game, 10_000)) fails :too_intricate
}
