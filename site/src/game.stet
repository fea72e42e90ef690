// The puzzle that's being played, and everything that the player can do to it. saving.stet keeps
// the logbook that the moves go in.
import router
import extra/undo { History }
import ./advice { Notice }
import ./band { Place }
import ./board { Board, Entry, Strike }
import ./cursor { Digit, join_digits, quick_time }
import ./diamonds
import ./hints { Hint, hint_for }
import ./polygon { Chord, Corner }
import ./puzzle { Puzzle, PuzzleId }
import ./saving { keep_logbook }
import ./slices { is_counted }
import ./status

// A digit that was just typed, and that the next one may join. The rest is as it was before then.
data Typing { digit: Digit, board: Board, history: History<Board> }

// A merge may bring another tab's move in this same puzzle.
live saves = keep_logbook(on.merge: if @logbook.board_for(@puzzle) != @board { load_board() })

pub live logbook = @saves.own
pub live has_unsaved_moves = @saves.has_unsaved_moves

pub var puzzle = Puzzle.deal(first_id())
pub var board = @logbook.board_for(@puzzle)
pub var selected: Place? = none
pub var picked: Corner? = none  // The corner at which a cut has been begun.
pub var notice: Notice? = none
pub var hint: Hint? = none  // It lasts until the board changes.
var typing: Typing? = none
var history = History<Board>.new()

// The claims about hints and answers are for a board that has come from the puzzle's start.
tested claim @board.continues(@puzzle.start)

// What's on show is what the logbook has, and a reload brings it back unless it's marked not saved.
tested claim @board == @logbook.board_for(@puzzle)
tested claim @has_unsaved_moves or @board == @saves.after_reload.board_for(@puzzle)

// Finishing a puzzle keeps its trial.
tested claim @board.trial is none or not @is_solved

pub live species = @puzzle.id.species
pub live sides = @board.sides
pub live selected_chord = @selected.map(place => place.chord(@board.sides))

pub live awaits_digit =
  @typing is some(first) and join_digits(first.digit, 0, @sides, count_down.running) is not none

pub live is_solved = diamonds.is_solved(@board)
pub live can_ripple = not @is_solved and @puzzle.is_uncovered(@board)

// A notice covers the hint's words, and a hint can be followed only while they show.
pub live shown_hint = if @notice is none { @hint } else { none }

// The cut that Cut through would make. It's on offer only while its refusal shows.
pub live offered_cut = match @notice {
  some(:refused(chord, :crossing(_))) if @board.can_cut_through(chord) => some(chord)
  else => none
}

// On a finished puzzle, picking a corner shows the numbers of the chords that leave it.
pub live counted_from = if @is_solved { @picked } else { none }

pub live can_undo = @history.can_undo()
pub live can_redo = @history.can_redo()
pub live is_untouched = @board == @puzzle.start

fn first_id() -> PuzzleId {
  linked = PuzzleId.parse(router.query("slug") else "")
  linked else PuzzleId.parse(@logbook.last_played) else PuzzleId { species: :apricot, serial: 1 }
}

pub fn open(id: PuzzleId) {
  if id != @puzzle.id {
    @puzzle = Puzzle.deal(id)
    load_board()
  }

  @saves.catch_up()
  @saves.set_last_played(id)
  @saves.save()
}

fn load_board() {
  select(none)
  @board = @logbook.board_for(@puzzle)
  @hint = none
  @history.clear()
}

// Forgets whatever belonged to the last move.
fn settle() {
  @picked = none
  @notice = none
  @typing = none
}

fn show_notice(notice: Notice) {
  @notice = notice
  status.bring_into_view()
}

pub fn select(place: Place?) {
  settle()
  @selected = place
}

// Writes a number on a chord, or erases it.
fn put(chord: Chord, number: Entry?) {
  settle()
  if @is_solved { return }
  var next = copy @board
  (if number is some(it) { next.write(chord, it) } else { next.erase(chord) }) catch why {
    show_notice(:refused(chord, why))
  }

  advance_to(next)
}

// Makes a move, as one step that can be undone.
fn advance_to(take next: Board) {
  if next.trial is not none and diamonds.is_solved(next) { next.keep_trial() }
  before = copy @board
  if change_board(next) and @board != before { @history.record(before) }
}

// Shows a board, and saves it with any earlier moves that couldn't be saved. If another tab has
// played this puzzle and this one hadn't heard, the move was made on an old board. The new one is
// shown instead, and this returns false.
fn change_board(take next: Board) -> ignorable Bool {
  before = copy @board
  @saves.catch_up()
  is_current = @board == before
  if is_current and next != before {
    @saves.record(@puzzle.id, next)
    @board = next
    @hint = none
    if @is_solved { @selected = none }
  }

  @saves.save()
  is_current
}

pub fn type_digit(digit: Digit) {
  chord = @selected_chord else {
    show_notice(:nothing_selected)
    return
  }

  if @is_solved { return }
  is_quick = count_down.running
  if @typing is some(first) and join_digits(first.digit, digit, @sides, is_quick) is some(number) {
    // The first digit is taken back, so that the whole number is one step.
    if not change_board(first.board) { return }
    @history = first.history
    put(chord, number)
  } else if Entry.of(digit) is some(number) {
    begun = Typing { digit, board: @board, history: @history }
    put(chord, number)
    @typing = begun
    count_down()
  } else {
    settle()
    show_notice(:zero)
  }
}

// This runs from a first digit, for as long as a second would be quick.
action count_down() {
  restart if running

  await sleep(quick_time)
}

pub fn erase() {
  chord = @selected_chord else {
    show_notice(:nothing_selected)
    return
  }

  was_counted = is_counted(@board, chord)
  put(chord, none)
  if was_counted and @notice is none and chord.skipped_corner(@sides) is some(corner) {
    show_notice(:counted(corner))
  }
}

// The first corner that's picked begins a cut, and the second ends it. A neighbor can't, so it
// begins another.
pub fn pick(corner: Corner) {
  from = @picked
  select(none)
  if from == corner { return }
  if from is some(it) and Chord.between(it, corner).is_diagonal(@sides) and not @is_solved {
    join(it, corner)
  } else {
    @picked = corner
  }
}

// Cuts along the diagonal between two corners, or mends it if it's cut already.
pub fn join(a: Corner, b: Corner) {
  if a == b or @is_solved { return }
  chord = Chord.between(a, b)
  if not chord.is_diagonal(@sides) { return }
  select(Place.of_chord(chord))
  if @board.is_cut(chord) {
    put(chord, none)
  } else if @board.is_given(chord) and @board.number(chord) is some(number) {
    show_notice(:not_a_cut(chord, number))
  } else {
    put(chord, 1)
  }
}

// The refused cut's bead is chosen already, and stays so.
pub fn cut_through() {
  chord = @offered_cut else return
  settle()
  var next = copy @board
  if next.cut_through(chord) { advance_to(next) }
}

pub fn open_trial() {
  settle()
  if @is_solved { return }
  var next = copy @board
  if @selected_chord is some(bead) and next.open_trial(bead) {
    advance_to(next)
  } else {
    show_notice(if @board.trial is none { :no_blank_selected } else { :second_trial })
  }
}

pub type Ending = keep | drop | rule_out

pub fn end_trial(ending: Ending) {
  bead = @board.trial?.bead else return
  settle()
  var next = copy @board
  match ending {
    :keep => next.keep_trial()
    :drop => next.drop_trial()
    :rule_out => {
      // Its bead is chosen, to show the strike and be ready for another try.
      if @selected_chord != bead { select(Place.of_chord(bead)) }
      if not next.rule_out() { show_notice(:no_guess(bead)) }
    }
  }

  advance_to(next)
}

pub fn lift(strike: Strike) {
  settle()
  var next = copy @board
  next.lift(strike)
  advance_to(next)
}

pub fn undo() {
  settle()
  var earlier = copy @board
  if @history.undo(edit earlier) { change_board(earlier) }
}

pub fn redo() {
  settle()
  var later = copy @board
  if @history.redo(edit later) { change_board(later) }
}

pub fn start_over() {
  settle()
  advance_to(@puzzle.start)
}

// Fills in the rest of the frill from the polygon.
pub fn ripple() {
  settle()
  if @can_ripple { advance_to(@puzzle.finished()) }
}

pub fn show_hint() {
  @hint = hint_for(@puzzle, @board)
  select(@hint.map(it => it.place(@sides)))
  status.bring_into_view()
}

pub fn follow_hint() {
  shown = @shown_hint else return
  select(shown.place(@sides))
  match shown {
    :mistake(_) | :step(_) => put(shown.chord(@sides), shown.number())
    :wrong_strike(strike) => lift(strike)
    :dead_end(_) => end_trial(:rule_out)
    :no_guess(_) | :no_further(_) => {}
  }
}
