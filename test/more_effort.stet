// README.md names two plain games that the default effort refuses, and an effort that's enough.
import numbering { Description, Group, Numbering, Pool, count }
import ../tests/builders { all_eight }

const enough_effort = 20_000_000

fn check(name: Str, game: Description, total: Int) {
  by_default: Int? = count(game) catch :too_intricate { none }
  if by_default is not none {
    panic("{name}: README.md says that the default effort is too little")
  }

  numbers = Numbering(game, enough_effort)
  if numbers.total != total { panic("{name}: the total is {numbers.total}") }
  for part in numbers.all().split(1000) {
    position = numbers.position_at(part.end - 1) else panic("it's in range")
    if numbers.number_of(position) != part.end - 1 { panic("{name}: a number didn't come back") }
  }
}

fn main() {
  go = Description {
    board_size: 361,
    groups: List.filled(2, Group { pieces: :up_to(8) }),
    pools: [Pool { groups: [0, 1], pieces: :up_to(8) }],
    symmetries: all_eight(19),
  }

  check("eight stones", go, 428_276_729_041_669_392)

  purse = Group { pieces: :up_to(5000), squares: :only([]), reserve: :up_to(5000) }
  counters = Description {
    board_size: 9,
    groups: [Group { pieces: :exactly(1) }, purse, purse],
    pools: [Pool { groups: [1, 2], pieces: :up_to(5000) }],
  }

  check("5,000 counters", counters, 225_135_018)
}
