// Notices when a description's pieces outnumber their squares. Counting would find the same total
// of 0, but on a large board only after trying every way to place the pieces that do fit.

import ./description { Description }

// Whether the groups, or any pool, need more pieces on the board than they have squares. If not,
// there may still be no position. The description has to be valid, and `sets` has the squares that
// each group may use.
pub fn lacks_room(game: Description, sets: [List<u64>]) -> Bool {
  room = Room(sets, game.word_count())

  // A group that needs no squares is left out, or its set would hide the others' shortage.
  needs = game.groups.map(group => i128(group.pieces.least() - group.reserve.most()))
  needy = List<Size>.filled_by(needs.size, group => group).filter(group => needs[group] > 0)
  if room.is_short(needy, needy.sum(group => needs[group])) { return true }

  game.pools.any(pool => {
    members = Set.of(pool.groups).keys()
    held = members.sum(group => i128(game.groups[group].reserve.most()))
    room.is_short(members, i128(pool.pieces.least()) - held)
  })
}

type Room { sets: [List<u64>], stretches: List<Stretch> }

// Words in a row over which no group's bits change. Going by these, a pool's cost depends on how
// the sets are written, and not on the size of the board.
type Stretch { first_word: Size, size: Size }

fn Room.new(sets: [List<u64>], word_count: Size) -> Room {
  var stretches: List<Stretch> = [Stretch { first_word: 0, size: 1 }]
  for word in 1..word_count {
    if sets.all(set => set[word] == set[word - 1]) {
      stretches[stretches.size - 1].size += 1
    } else {
      stretches.push(Stretch { first_word: word, size: 1 })
    }
  }

  Room { sets, stretches }
}

// Whether these groups have fewer squares between them than they need.
fn Room.is_short(self, groups: [Size], need: i128) -> Bool {
  var missing = need
  for stretch in @stretches {
    if missing <= 0 { return false }

    var squares: u64 = 0
    for group in groups { squares |= @sets[group][stretch.first_word] }
    missing -= i128(squares.count_ones() * stretch.size)
  }

  missing > 0
}
