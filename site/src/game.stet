// The puzzle that's being played.
import ./puzzle { Puzzle, PuzzleId }

pub var puzzle = Puzzle.deal(PuzzleId { species: :apricot, serial: 1 })
pub var board = copy @puzzle.start

pub live species = @puzzle.id.species
pub live sides = @board.sides
