// What the browser remembers: each puzzle's board, with its trial and strikes, the puzzles that
// have been finished, and the one that was played last. saving.stet reads and writes it.
import json { Json }
import ./board { Board, Entry, Strike }
import ./diamonds { is_solved }
import ./polygon { diagonals }
import ./puzzle { Puzzle, PuzzleId, Serial }
import ./slices { Triangle, triangles }
import ./species { Species }

// `triangles` are those of the species' latest polygon.
pub data Sighting { serials: List<Int> = [], triangles: List<Triangle> = [] }
Sighting is Json

fn Sighting.serials_with(self, other: Sighting) -> List<Int> {
  @serials + other.serials.filter(it => not @serials.has(it))
}

// What a puzzle has beside its ink. `trial` is the name of the open trial's bead.
pub data Margin {
  trial: Text? = none,
  pencil: Map<Text, Int> = Map(),
  strikes: Map<Text, List<Int>> = Map(),
}

Margin is Json

pub data Logbook {
  last_played: Text = "",
  sheets: Map<Text, Map<Text, Int>> = Map(),  // By the puzzle's code, and then the chord's name.
  margins: Map<Text, Margin> = Map(),         // By the puzzle's code. Empty ones are left out.
  sightings: Map<Text, Sighting> = Map(),     // By the species' name.
}

Logbook is Json

fn Logbook.margin(self, code: Str) -> Margin { @margins.get(code) else Margin {} }

// A sheet and its margin make one board, so they're always replaced together.
fn Logbook.set_page(edit self, code: Str, sheet: Map<Text, Int>, margin: Margin) {
  @sheets[code] = sheet
  if margin == (Margin {}) { @margins.swap_remove(code) } else { @margins[code] = margin }
}

pub fn Logbook.record(edit self, id: PuzzleId, board: Board) {
  var sheet = Map<Text, Int>(), margin = Margin { trial: board.trial?.bead.name() }
  for chord, number in board.numbers {
    if board.is_pencil(chord) {
      margin.pencil[chord.name()] = number
    } else if not board.is_given(chord) {
      sheet[chord.name()] = number
    }
  }

  for strike in board.strikes.keys().sorted_by(it => it.number) {
    margin.strikes.get_or_insert(strike.chord.name(), []).push(strike.number)
  }

  @set_page(id.code(), sheet, margin)
  @last_played = id.code()
  if is_solved(board) {
    edit sighting = @sightings.get_or_insert(id.species.name, Sighting {})
    if not sighting.serials.has(id.serial) { sighting.serials.push(id.serial) }
    sighting.triangles = triangles(board)
  }
}

// Saved text could say anything, so each number is played as a move, and is left out if it's
// refused.
pub fn Logbook.board_for(self, puzzle: Puzzle) -> Board {
  claim result.continues(puzzle.start)

  var board = copy puzzle.start
  sheet = @sheets.get(puzzle.id.code()) else return board
  margin = @margin(puzzle.id.code())
  write_saved(edit board, sheet)
  strike_saved(edit board, margin.strikes)
  if diagonals(board.sides).first_where(it => margin.trial == it.name()) is some(bead)
      and board.open_trial(bead) {
    write_saved(edit board, margin.pencil)
    if is_solved(board) { board.keep_trial() }
  }

  board
}

fn write_saved(edit board: Board, numbers: Map<Text, Int>) {
  for chord in diagonals(board.sides) {
    saved = numbers.get(chord.name()) else continue
    number = Entry.of(saved) else continue
    board.write(chord, number) catch _ { continue }
  }
}

fn strike_saved(edit board: Board, strikes: Map<Text, List<Int>>) {
  for chord in diagonals(board.sides) {
    for saved in strikes.get(chord.name()) else continue {
      board.strike(Strike { chord, number: Entry.of(saved) else continue })
    }
  }
}

// Whether this logbook has a sheet for a puzzle, and that or its margin isn't as in `earlier`.
fn Logbook.has_played(self, code: Str, earlier: Logbook) -> Bool {
  sheet = @sheets.get(code) else return false
  if @margins.get(code) != earlier.margins.get(code) { return true }
  if earlier.sheets.get(code) is some(before) { sheet != before } else { not sheet.is_empty() }
}

pub fn Logbook.has_moves_beyond(self, saved: Logbook) -> Bool {
  @sheets.any((code, _) => @has_played(code, saved))
    or @sightings.any((species, sighting) => saved.sightings.get(species) != sighting)
}

spec fn Logbook.has_all(self, species: Str, sighting: Sighting) -> Bool {
  @sightings.get(species) is some(kept)
    and every serial in sighting.serials { kept.serials.has(serial) }
}

// This logbook and the `saved` one were both `base` once. The result has what's been done in each,
// and where both have played the same puzzle, it has the saved board.
pub fn Logbook.merged(self, base: Logbook, saved: Logbook) -> Logbook {
  // A saved board is replaced only if this tab had seen it, and has played on from there.
  claim every code, sheet in saved.sheets {
    (result.sheets.get(code) == sheet and result.margin(code) == saved.margin(code))
      or (@has_played(code, base)
        and sheet == (base.sheets.get(code) else Map())
        and saved.margin(code) == base.margin(code))
  }

  // This tab's moves are lost only to another tab's in the same puzzle.
  claim every code, sheet in @sheets {
    if @has_played(code, base) and not saved.has_played(code, base) {
      result.sheets.get(code) == sheet and result.margin(code) == @margin(code)
    }
  }

  // No puzzle that either has finished leaves the field guide.
  claim every species, sighting in saved.sightings { result.has_all(species, sighting) }
  claim every species, sighting in @sightings {
    base.sightings.get(species) == sighting or result.has_all(species, sighting)
  }

  var merged = copy saved
  for code, sheet in @sheets {
    if @has_played(code, base) and not saved.has_played(code, base) {
      merged.set_page(code, sheet, @margin(code))
    }
  }

  for species, sighting in @sightings {
    before: read Sighting? = base.sightings.get(species)
    if before == sighting { continue }
    other = saved.sightings.get(species) else sighting
    merged.sightings[species] = Sighting {
      serials: other.serials_with(sighting),
      triangles: if before == other { sighting.triangles } else { other.triangles },
    }
  }

  merged
}

// Play never removes a sheet, even by Start over, nor a finished puzzle. So any that a save has
// lost since `earlier` went by damage, and this puts them back.
pub fn Logbook.restored(self, earlier: Logbook) -> Logbook {
  // Every board that's in the save stays as it is.
  claim every code, sheet in @sheets {
    result.sheets.get(code) == sheet and result.margin(code) == @margin(code)
  }

  // Every other board comes back, with its trial and strikes.
  claim every code, sheet in earlier.sheets {
    @sheets.has(code)
      or (result.sheets.get(code) == sheet and result.margin(code) == earlier.margin(code))
  }

  // The field guide has every puzzle that either had.
  claim every species, sighting in @sightings { result.has_all(species, sighting) }
  claim every species, sighting in earlier.sightings { result.has_all(species, sighting) }

  var whole = copy self
  for code, sheet in earlier.sheets {
    if not @sheets.has(code) { whole.set_page(code, sheet, earlier.margin(code)) }
  }

  for species, sighting in earlier.sightings {
    kept = @sightings.get(species) else sighting
    whole.sightings[species] = Sighting { ..kept, serials: kept.serials_with(sighting) }
  }

  whole
}

pub fn Logbook.solved_count(self, species: Species) -> Int {
  @sightings.get(species.name)?.serials.size else 0
}

pub fn Logbook.first_unsolved(self, species: Species) -> PuzzleId {
  var serial: Serial = 1
  if @sightings.get(species.name) is some(sighting) {
    while sighting.serials.has(serial) { serial += 1 }
  }

  PuzzleId { species, serial }
}

// The next species that hasn't been found, or once they all have, another of this one.
pub fn Logbook.puzzle_after(self, species: Species) -> PuzzleId {
  missing = Species.all.filter(it => @solved_count(it) == 0)
  @first_unsolved(
    missing.first_where(it => Int(it) > Int(species)) else missing.first() else species
  )
}
