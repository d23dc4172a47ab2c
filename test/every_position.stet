// Tries every position of games that reach the methods' larger cases.
//
// If each number gives an allowed position that has that number, they're all different. Their total
// is compared with the plain version's in tests/large_games.tests, so none is left out.
import random
import ../tests/judge { Judge }
import ../tests/neighbors { neighbor }
import ../tests/samples { samples }

fn main() {
  for sample in samples() {
    judge = Judge(sample.game)
    var verdicts = List.filled(judge.numbers.total, false)
    judge.numbers.fill(edit verdicts, (number, walked) => {
      var rng = random.new(u64(number))
      judge.is_stored_at(number, walked) and judge.is_judged_rightly(neighbor(walked, edit rng))
    })

    if verdicts.find(false) is some(number) {
      Console.print("{sample.name}: number {number} is wrong")
      panic("a position or its neighbor was converted wrongly")
    }

    Console.print("{sample.name}: {verdicts.size} positions")
  }
}
