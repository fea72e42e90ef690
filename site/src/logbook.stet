// What the browser remembers: the player's numbers in each puzzle, and the slugs that they've
// found.
import json { Json }
import ./board { Board, Entry }
import ./diamonds { is_solved }
import ./polygon { diagonals }
import ./puzzle { Puzzle, PuzzleId, Serial }
import ./slices { Triangle, triangles }
import ./species { Species }

// `triangles` are those of the species' latest polygon.
pub data Sighting { serials: List<Int> = [], triangles: List<Triangle> = [] }
Sighting is Json

pub data Logbook {
  last_played: Text = "",
  sheets: Map<Text, Map<Text, Int>> = Map(),  // By the puzzle's code, and then the chord's name.
  sightings: Map<Text, Sighting> = Map(),     // By the species' name.
}

Logbook is Json

pub fn Logbook.record(edit self, id: PuzzleId, board: Board) {
  var sheet = Map<Text, Int>()
  for chord, number in board.numbers {
    if not board.is_given(chord) { sheet[chord.name()] = number }
  }

  @sheets[id.code()] = sheet
  @last_played = id.code()
  if is_solved(board) {
    edit sighting = @sightings.get_or_insert(id.species.name, Sighting {})
    if not sighting.serials.has(id.serial) { sighting.serials.push(id.serial) }
    sighting.triangles = triangles(board)
  }
}

// Saved text could say anything, so each number is played as a move, and is left out if it's
// refused.
pub fn Logbook.board_for(self, puzzle: Puzzle) -> Board {
  claim result.continues(puzzle.start)

  var board = copy puzzle.start
  sheet = @sheets.get(puzzle.id.code()) else return board
  for chord in diagonals(board.sides) {
    saved = sheet.get(chord.name()) else continue
    number = Entry.of(saved) else continue
    board.write(chord, number) catch _ { continue }
  }

  board
}

pub fn Logbook.solved_count(self, species: Species) -> Int {
  @sightings.get(species.name)?.serials.size else 0
}

pub fn Logbook.first_unsolved(self, species: Species) -> PuzzleId {
  var serial: Serial = 1
  if @sightings.get(species.name) is some(sighting) {
    while sighting.serials.has(serial) { serial += 1 }
  }

  PuzzleId { species, serial }
}

// The next species that hasn't been found, or once they all have, another of this one.
pub fn Logbook.puzzle_after(self, species: Species) -> PuzzleId {
  missing = Species.all.filter(it => @solved_count(it) == 0)
  @first_unsolved(
    missing.first_where(it => Int(it) > Int(species)) else missing.first() else species
  )
}
