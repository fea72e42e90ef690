import ./model { all_slicings }
import ./slices { known }

test "of all the ways to slice the polygon, just one fits a puzzle's givens" {
  species = Species.all[each(0..16)]
  slicings = all_slicings(species.sides)
  for serial in 1..=6 {
    puzzle = Puzzle.deal(PuzzleId { species, serial })
    fits =
      slicings.count(it => puzzle.start.numbers.all((chord, number) => it.number(chord) == number))
    expect fits == 1
  }
}

test "a hard puzzle shows at most two numbers of any diamond in the band" {
  species = Species.all[each(8..16)]
  start = Puzzle.deal(PuzzleId { species, serial: each(7, 999_999) }).start
  expect species.depth.is_hard
  for first in 0..start.sides {
    for span in 2..=start.sides - 2 {
      around = [(first, span), (first + 1, span), (first + 1, span - 1), (first, span + 1)]
      places = around.map(it => Place { start: it.0, span: it.1 })
      expect places.count(place => known(start, place.chord(start.sides)) is not none) <= 2
    }
  }
}

test "each depth keeps its promise" {
  species = Species.all[each(0..16)]
  start = Puzzle.deal(PuzzleId { species, serial: 8 }).start
  expect can_solve(start, :factors)
  expect can_solve(start, :diamonds) == (species.depth == :pool)
  expect can_solve(start, :polygon) == (species.depth != :abyss)
  expect (next_step(start, :diamonds) is none) == species.depth.is_hard
  if species.depth == :abyss { expect start.cuts().is_empty() }
}

test "any code deals a puzzle, which leaves most of its polygon to be found" (id: PuzzleId) {
  set_time_limit(120s)
  start = Puzzle.deal(id).start
  expect not is_solved(start) and 2 * start.cuts().size < start.sides - 3
}

test "a puzzle's code reads back" (id: PuzzleId) { expect PuzzleId.parse(id.code()) == id }

test "a code that names no puzzle is refused" {
  expect PuzzleId.parse(each("", "apricot", "apricot-0", "apricot-x", "squid-1", "mint-1000000"))
    is none
}
