// What has to hold of each number and each position of a game, for the tests and the scripts.
//
// If it holds of every number, they all stand for different families. If the total is right too,
// no family is left out. With no symmetries, each position is a family by itself.
import numbering { Description, Numbering, Position, Symmetry }
import ./plain_families { all_symmetries, family_of }
import ./rules { is_allowed }

pub type Judge { game: Description, symmetries: List<List<Int>>, pub readonly numbers: Numbering }

pub fn Judge.new(game: Description) -> Judge {
  Judge { game, symmetries: all_symmetries(game), numbers: Numbering(game) }
}

// Whether this is the number's stored position, and its whole family has that number.
pub fn Judge.is_stored_at(self, number: Int, stored: Position) -> Bool {
  family = family_of(stored, @symmetries)
  is_allowed(@game, stored)
    and @numbers.position_at(number) == stored
    and stored.turn == number / @numbers.per_turn
    and @numbers.symmetry_to_stored(stored) == Symmetry.identity(@game.board_size)
    and family.all(
      member => @numbers.number_of(member) == number
        and @numbers.family_size(member) == family.size
        and @leads_back(member, stored)
    )
}

fn Judge.leads_back(self, member: Position, stored: Position) -> Bool {
  symmetry = @numbers.symmetry_to_stored(member) else return false
  @symmetries.has(symmetry.squares.map(square => Int(square)))
    and symmetry.apply_to_position(member) == stored
    and symmetry.inverse().apply_to_position(stored) == member
}

// Whether any position gets its own family's number, or none if it isn't allowed.
pub fn Judge.is_judged_rightly(self, position: Position) -> Bool {
  if not is_allowed(@game, position) { return gets_no_answer(@numbers, position) }

  number = @numbers.number_of(position) else return false
  stored = @numbers.position_at(number) else return false
  family_of(stored, @symmetries).has(position)
}

pub fn gets_no_answer(numbers: Numbering, position: Position) -> Bool {
  numbers.number_of(position) is none
    and numbers.family_size(position) is none
    and numbers.symmetry_to_stored(position) is none
}
