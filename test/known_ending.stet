// The demo has to find what's long been known of king and rook against king.
import ../examples/rook_mate

const expected = """
  The table has 62,664 entries.
  White, to move, wins 175,168 positions.
  The hardest 916 take 16 moves.
  """

fn main() {
  report = rook_mate.report()
  Console.print(report)
  if report != expected { panic("the ending was solved wrongly") }
}
