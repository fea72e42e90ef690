// Deals puzzles. A species and a number always give the same one, so a link or a saved game only
// has to name it.
import random { Rng }
import ./band { Place }
import ./board { Board }
import ./deduce { Method, can_solve, is_only_answer, next_step }
import ./diamonds {
  has_foothold, is_solved, numbers_seen, shown_frill_is_solved, shows, solved_board_is_a_frill,
}
import ./frill { Frill }
import ./polygon { Chord, diagonals }
import ./species { Depth, Species }
import ./triangulation { numbers_are_small }

pub type Serial = Int where 1 <= it <= 999_999

pub data PuzzleId { species: Species, serial: Serial }

pub type Puzzle { pub readonly id: PuzzleId, pub readonly answer: Frill, pub readonly start: Board }
  // Every given comes from the answer.
  claim @start.sides == @answer.sides
  claim every chord, number in @start.numbers { number == @answer.number(chord) }
  claim @start.trial is none and @start.strikes.is_empty()
  // All that's on the board at the start is fixed, and no other frill has those numbers.
  claim every chord, _ in @start.numbers { @start.is_given(chord) }
  claim is_only_answer(@start, @answer)
  // A hard puzzle starts with no diamond that has three known numbers.
  claim if @id.species.depth.is_hard {
    every place: Place {
      if place.begins_diamond(@start.sides) {
        numbers_seen(@start, place.diamond(@start.sides)) <= 2
      }
    }
  }

table method_for(depth: Depth) -> Method {
  :pool              => :diamonds
  :kelp or :twilight => :polygon
  :abyss             => :factors
}

pub fn Puzzle.deal(id: PuzzleId) -> Puzzle {
  claim result.id == id and result.start.sides == id.species.sides
  claim can_solve(result.start, method_for(id.species.depth))

  depth = id.species.depth
  var rng = random.stream(id.serial, Int(id.species))
  loop {
    answer = Frill.grow(id.species.sides, edit rng)
    givens = choose_givens(answer, depth, edit rng) else continue
    start = Board(answer, givens)
    if depth.is_hard and has_foothold(start) { continue }
    if is_worth_playing(start, depth) { return Puzzle { id, answer, start } }
  }
}

// Starts with as many givens as the depth allows, and takes away those that can be spared. It's
// none if even the first lot are too few.
fn choose_givens(answer: Frill, depth: Depth, edit rng: Rng) -> List<Chord>? {
  claim if result is some(givens) {
    (every chord in givens { chord.is_diagonal(answer.sides) })
      and can_solve(Board(answer, givens), method_for(depth))
  }

  var chords = diagonals(answer.sides)
  rng.shuffle(edit chords)
  if depth == :abyss { chords.retain(chord => answer.number(chord) > 1) }
  if depth.is_hard { chords = spread_out(answer, chords) }
  if not can_solve(Board(answer, chords), method_for(depth)) { return none }

  // The cuts go first, so that there's more of the polygon to uncover.
  var givens = copy chords
  for chord in chords.sorted_by(it => answer.number(it) > 1) {
    if givens.size <= fewest_givens(answer, depth) { break }
    fewer = givens.filter(other => other != chord)
    if can_solve(Board(answer, fewer), method_for(depth)) { givens = fewer }
  }

  givens
}

fn fewest_givens(answer: Frill, depth: Depth) -> Int {
  if depth == :pool { answer.sides - 2 } else { 3 }
}

// Keeps each chord that doesn't give some diamond a third known number.
fn spread_out(answer: Frill, chords: [Chord]) -> List<Chord> {
  var kept = List<Chord>()
  for chord in chords {
    kept.push(chord)
    if has_foothold(Board(answer, kept)) { _ = kept.pop() }
  }

  kept
}

// A puzzle has to need what its depth promises, and most of its polygon has to be hidden.
fn is_worth_playing(start: Board, depth: Depth) -> Bool {
  if start.cuts().size * 3 > start.sides - 3 { return false }
  match depth {
    :pool | :twilight => true
    :kelp => next_step(start, :diamonds) is not none and not can_solve(start, :diamonds)
    :abyss => not can_solve(start, :polygon)
  }
}

// Whatever a player does, the only way to satisfy every diamond is with the hidden frill's numbers.
pub proof fn has_one_answer(puzzle: Puzzle, board: Board) {
  require board.continues(puzzle.start)
  claim is_solved(board) == shows(board, puzzle.answer)

  if shows(board, puzzle.answer) { shown_frill_is_solved(board, puzzle.answer) }
  if is_solved(board) { solved_board_is_a_frill(board) }
  prove every frill: Frill {
    if board.fits(frill) { puzzle.start.fits(frill) }
  }
}

pub fn Puzzle.finished(self) -> Board {
  claim is_solved(result) and shows(result, @answer) and result.continues(@start)
  claim never panics

  var board = copy @start
  blanks = diagonals(board.sides).filter(it => not @start.is_given(it))
  for at, chord in blanks {
    invariant board.continues(@start) and board.fits(@answer)
    invariant every done in blanks[..at] { board.numbers.has(done) }

    proof numbers_are_small(@answer, chord)
    board.write(chord, @answer.number(chord)) catch _ { panic("a frill's cuts never cross") }
  }

  prove every chord: Chord {
    if chord.is_diagonal(board.sides) { board.numbers.has(chord) }
  }

  proof shown_frill_is_solved(board, @answer)
  board
}

// Whether a board has all of the answer's cuts, which settle every other number.
pub fn Puzzle.is_uncovered(self, board: Board) -> Bool {
  diagonals(board.sides).all(chord => board.is_cut(chord) == (@answer.number(chord) == 1))
}

// As in "apricot-1".
pub fn PuzzleId.code(self) -> Text { "{@species.name}-{@serial}" }

pub fn PuzzleId.parse(code: Str) -> PuzzleId? {
  (name, some(digits)) = code.cut('-') else return none
  PuzzleId { species: try Species.from_name(name), serial: try Serial.of(try digits.to_int()) }
}
