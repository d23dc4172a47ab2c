// Games that reach the larger cases of each method, and yet are small enough to try in full.
import numbering { Count, Description, Group, Pool, Squares }
import ../examples/games
import ./builders { pool_of_all }

pub type Method = sparse | layered | general

pub data Sample { name: Text, decoder: Method, game: Description, has_encoder: Bool }

fn sample(
  name: Str,
  decoder: Method,
  board_size: Size,
  take groups: List<Group>,
  take pools: List<Pool> = [],
) -> Sample {
  game = Description { board_size, groups, pools, players: 1 }
  Sample { name, decoder, game, has_encoder: decoder is not :general }
}

fn group(pieces: Count, take squares: Squares = :all) -> Group { Group { pieces, squares } }

// Single pieces, each on a span that overlaps the next one's.
fn chain(length: Size, stride: Size, width: Size) -> List<Group> {
  List.filled_by(length, at => group(:exactly(1), :between(at * stride, at * stride + width - 1)))
}

pub fn samples() -> List<Sample> {
  single = group(:exactly(1))
  optional = group(:up_to(1))
  held = Group { pieces: :up_to(2), reserve: :up_to(2) }
  hoard = Group { pieces: :up_to(17), reserve: :up_to(15) }
  nested = List.filled_by(8, at => group(:exactly(1), :between(0, at + 2)))
  checkers = games.checkers(3)
  [
    sample("eight pieces", :sparse, 9, List.filled(8, single)),
    sample("eight nested sets", :sparse, 11, nested),
    sample("uneven stages", :sparse, 8, List.filled(7, optional)),
    sample("checkers", :sparse, 32, checkers.groups, checkers.pools),
    sample("shared reserves", :sparse, 7, List.filled(4, held), [pool_of_all(4, :between(5, 7))]),
    sample("twelve groups", :sparse, 6, List.filled(12, optional), [pool_of_all(12, :up_to(4))]),
    sample("two whole words", :sparse, 128, [
      group(:exactly(1), :between(50, 80)),
      group(:up_to(2)),
    ]),
    sample("two words with reserves", :sparse, 70, [
      Group { ..held, squares: :between(60, 67) },
      held,
    ]),
    sample("four on a whole word", :layered, 64, [group(:up_to(4))]),
    sample("any of 19 squares", :layered, 19, [group(:up_to(19))]),
    sample("crowded on 24 squares", :layered, 24, [
      group(:between(19, 23)),
      group(:up_to(1), :only([0, 9, 23])),
    ]),
    sample("crowded on 32 squares", :layered, 32, [
      group(:between(27, 31)),
      group(:up_to(2), :only([3, 15, 16, 31])),
    ]),
    sample("crowded on 64 squares", :layered, 64, [group(:between(61, 64)), optional]),
    sample("crowded across two words", :layered, 80, [
      group(:up_to(9), :between(58, 66)),
      group(:up_to(9), :between(62, 70)),
    ]),
    sample("every slot", :layered, 64, chain(4, 2, 2) + List.filled(12, optional), [
      pool_of_all(16, :up_to(5)),
    ]),
    sample("the largest inline reserves", :layered, 9, [
      hoard,
      Group { ..hoard, squares: :between(3, 5) },
    ]),
    sample("eighteen groups", :general, 20, chain(18, 1, 3)),
    sample("three words", :general, 130, [group(:exactly(1), :between(120, 129)), held]),
  ]
}
