// What has to hold of each number of a game with symmetries, for the tests and the scripts.
//
// If it holds of every number, they all stand for different families. If the total is right too,
// no family is left out.
import numbering { Description, Numbering, Position }
import ./plain_families { all_symmetries, family_of }
import ./rules { is_allowed }

pub type Judge { game: Description, symmetries: List<List<Int>>, pub readonly numbers: Numbering }

pub fn Judge.new(game: Description) -> Judge {
  Judge { game, symmetries: all_symmetries(game), numbers: Numbering(game) }
}

// Whether this is the number's stored position, and its whole family has that number.
pub fn Judge.is_stored_at(self, number: Int, stored: Position) -> Bool {
  is_allowed(@game, stored)
    and @numbers.position_at(number) == stored
    and stored.turn == number / @numbers.per_turn
    and family_of(stored, @symmetries).all(member => @numbers.number_of(member) == number)
}

// Whether any position gets its own family's number, or none if it isn't allowed.
pub fn Judge.is_judged_rightly(self, position: Position) -> Bool {
  number = @numbers.number_of(position) else return not is_allowed(@game, position)
  stored = @numbers.position_at(number) else return false
  is_allowed(@game, position) and family_of(stored, @symmetries).has(position)
}
