import test_tabs { css, open_tab }
import ./band { places }
import ./board_helpers { board_with, diagonal_at, named }
import ./deduce { Pair }
import ./diamonds { is_solved }
import ./page_helpers {
  advice, bead, choose_species, chords, cut, cuts, fill, frill, look_away, strike, strikes,
}
import ./polygon { diagonals }
import ./puzzle { PuzzleId }
import ./slices { threads }
import ./species { Species }

test "hints finish a puzzle, whatever right and wrong numbers the player has put in" {
  species = Species.all[each(0..16)]
  puzzle = Puzzle.deal(PuzzleId { species, serial: 9 })
  chords = diagonals(species.sides)
  for first, chord in chords {
    var board = copy puzzle.start
    board.write(chord, puzzle.answer.number(chord)) catch _ {}
    board.write(chords[(first * 7 + 3) % chords.size], 1 + first % 3) catch _ {}
    while hint_for(puzzle, board) is some(hint) {
      expect hint.explain(board).contains(hint.chord(board.sides).name())
      expect places(board.sides).has(hint.place(board.sides))
      if hint.number() is some(it) {
        board.write(hint.chord(board.sides), it)
      } else {
        board.erase(hint.chord(board.sides))
      }
    }

    expect is_solved(board)
  }
}

// It's proved that hints finish a puzzle from its start, but not that more numbers can't stall
// them.
test "hints finish a puzzle from any right numbers" (id: PuzzleId, picks: List<u8>) {
  set_time_limit(120s)
  puzzle = Puzzle.deal(id)
  chords = diagonals(id.species.sides).filter(chord => not puzzle.start.is_given(chord))
  var board = copy puzzle.start
  for pick in picks {
    chord = chords[Int(pick) % chords.size]
    board.write(chord, puzzle.answer.number(chord))
  }

  while hint_for(puzzle, board) is some(hint) {
    expect hint.place(board.sides).chord(board.sides) == hint.chord(board.sides)
    board.write(hint.chord(board.sides), hint.number() else panic("there's no mistake"))
  }

  expect is_solved(board)
}

// Tries numbers as a player would, by writing them in and then whatever the diamonds need.
fn comes_to_grief(start: Board, entries: [(Chord, Int)]) -> Bool {
  // The smaller goes in first. The 209 in empress-2's 1 × 209 can't, but the 1 spoils the diamond.
  var board = copy start, waiting = entries.sorted_by(((_, number)) => -number)
  while waiting.pop() is some((chord, number)) {
    if number == 1 and not board.is_cut(chord) and not threads(start).has(chord) { return true }
    board.write(chord, Entry.of(number) else panic("too large to try")) catch _ { return true }
    diamonds = all_diamonds(board.sides)
    if diamonds.any(it => verdict(board, it).is_wrong()) { return true }
    for diamond in diamonds {
      if waiting.is_empty() and verdict(board, diamond) is :needs(needed) {
        blank = diamond.chords().first_where(it => known(board, it) is none) else panic("no blank")
        waiting.push((blank, needed))
      }
    }
  }

  false
}

test "all of a factor hint's pairs but the right ones come to grief, as its words say" {
  puzzle = Puzzle.deal(PuzzleId { species: Species.all[each(12..16)], serial: each(1..=25) })
  var board = copy puzzle.start, factor_steps = 0
  while hint_for(puzzle, board) is some(:step(step)) {
    if step.reason is :factors(pair) {
      factor_steps += 1
      for first in 1..=pair.product {
        if pair.product % first != 0 { continue }
        entries = [(pair.first, first), (pair.second, pair.product / first)]
        expect comes_to_grief(board, entries) == (first != step.number)
      }
    }

    board.write(step.chord, step.number)
  }

  expect factor_steps > 0
}

// Each pick strikes a wrong number. It's a 1 half of the time, since those take threads away.
test "hints finish a puzzle whichever wrong numbers are struck" (
  id: PuzzleId,
  picks: List<(u8, u8)>,
) {
  set_time_limit(120s)
  puzzle = Puzzle.deal(id)
  var board = copy puzzle.start
  for (pick, size) in picks {
    chord = diagonal_at(board, pick)
    number: Entry = if size % 2 == 0 { 1 } else { 2 + Int(size) / 2 % 8 }
    if number != puzzle.answer.number(chord) { board.strike(Strike { chord, number }) }
  }

  while hint_for(puzzle, board) is some(hint) {
    board.write(hint.chord(board.sides), hint.number() else panic("there's no mistake"))
  }

  expect is_solved(board)
}

fn explain_next(sides: Sides, entries: Str) -> Text {
  board = board_with(sides, entries)
  Hint.step(next_step(board, :factors) else panic("no step")).explain(board)
}

test "each kind of step is put into words" {
  expect explain_next(6, "AC=2 BD=3")
    == "In the outlined diamond, 2 × 3 = 1 × AD + 1. So what is AD?"
  expect explain_next(7, "BG=5")
    == "5 triangles meet at A, and it has only just enough threads left. So cut AC."

  // EG and AF face each other between AE = 3 and the side FG, so their product is 3 × 1 + 1.
  expect explain_next(7, "AD=5 AE=3 BG=2").starts_with("In the outlined diamond, EG × AF = 4.")
}

test "a thread that nothing crosses is put into words" {
  step = Step { chord: named("CG"), number: 1, reason: :uncrossed }
  expect Hint.step(step).explain(board_with(8, "AC=1 CE=1 EG=1 AG=1 AE=2"))
    == "No thread crosses CG, so there’s no way to finish the triangles without cutting it."
}

test "a corner's hint counts only the threads on show" {
  var board = board_with(6, "BF=3")
  board.strike(Strike { chord: named("AC"), number: 1 })
  expect next_step(board, :polygon) == Step { chord: named("AD"), number: 1, reason: :corner(0) }
  expect next_step(board_with(6, "BF=3"), :polygon) is none
}

test "a factor hint lists the numbers that the strikes have left" with test_tabs {
  tab = open_tab("/?slug=empress-2")
  for (entries, words) in [
    ("", "Try 1 or 2 or 3 or 6 in AI. All but one lead to a dead end."),
    ("AI=1 BJ=3", "Try 3 or 6 in AI. All but one lead to a dead end."),
    ("AI=6", "The only number left to try in AI is 3."),
  ] {
    strike(tab, entries)
    tab.click("Hint")
    expect advice(tab) == "In the outlined diamond, AI × BJ = 6. {words}"
  }

  tab.click(bead("IA"))
  expect strikes(tab) == "1 6" and not chords(tab, ".thread").has("AI")
  tab.click("Lift the strike on 1")
  tab.click("Hint")
  expect chords(tab, ".thread").has("AI") and advice(tab).contains("Try 1 or 3 in AI.")
}

test "a factor hint leaves out a 1 whose thread is crossed, in either bead" {
  board = board_with(10, "BI=5 AH=1")
  diamond = Place.of_chord(named("AI")).diamond(10)
  (one, other) = (named("AI"), named("BJ"))
  expect numbers_to_try(board, Pair { diamond, first: one, second: other, product: 6 }) == [1, 2, 3]
  expect numbers_to_try(board, Pair { diamond, first: other, second: one, product: 6 }) == [2, 3, 6]
}

test "a hint outlines a diamond, and stays until the board changes" with test_tabs {
  tab = open_tab("/")
  tab.click("Hint")
  words = "In the outlined diamond, 4 × BD = 1 × 3 + 1. So what is BD?"
  expect advice(tab) == words and tab.count(css(".outline")) == 1
  expect tab.attribute(bead("BD"), "aria-pressed") == "true"

  tab.click(bead("CF"))
  expect advice(tab) == words
  tab.click("Fill it in")
  expect frill(tab) == ".412.2" + ".3..3" + "2.2.41"
  expect tab.count(css(".outline")) == 0 and not tab.is_visible("Fill it in")
}

test "a hint finds a mistake first, and H twice follows it" with test_tabs {
  tab = open_tab("/")
  fill(tab, "BD=1 DF=5")
  tab.press("h")
  expect advice(tab) == "The number in DF is a mistake."
  tab.press("h")
  expect tab.texts(bead("DF")) == [""] and tab.texts(bead("BD")) == ["1"]

  tab.click("Start over")
  cut(tab, "CF")
  tab.click("Hint")
  expect advice(tab) == "The cut CF is a mistake." and tab.is_visible("Take it out")
  tab.click("Undo")
  expect not tab.is_visible("Take it out")
}

test "a hint's bead is still chosen after a look at another window" with test_tabs {
  tab = open_tab("/")
  fill(tab, "CF=3")
  tab.press("h")
  look_away(tab)
  tab.press("1")
  expect tab.texts(bead("BD")) == ["1"] and tab.texts(bead("CF")) == ["3"]
}

test "holding H shows one hint, and fills in nothing" with test_tabs {
  tab = open_tab("/")
  tab.key_down("h")
  for _ in 0..9 { tab.key_repeat("h") }
  tab.key_up("h")
  expect tab.is_disabled("Undo") and tab.is_visible("Fill it in")
}

test "H brings back a hint that a warning has covered, and doesn't follow it" with test_tabs {
  tab = open_tab("/")
  tab.press("h")
  tab.press("0")
  expect not tab.is_visible("Fill it in")
  tab.press("h")
  expect tab.texts(bead("BD")) == [""] and tab.is_visible("Fill it in")
}

test "a hint doesn't outlive its board" with test_tabs {
  tab = open_tab("/")
  tab.click("Hint")
  expect tab.is_visible("Fill it in")
  fill(open_tab("/"), "BD=1")
  expect not tab.is_visible("Fill it in")

  tab.click("Hint")
  choose_species(tab, "mint")
  expect not tab.is_visible("Fill it in")
}

test "hints alone finish a hard puzzle, and the next slug follows that one" with test_tabs {
  tab = open_tab("/?slug=ember-1")
  while not tab.is_visible("Next slug") {
    tab.click("Hint")
    tab.click("Fill it in")
  }

  tab.click("Next slug")
  expect tab.address() == "/?slug=ghost-1"
}

test "striking the answer is a mistake, but only while its bead is blank" with test_tabs {
  tab = open_tab("/?slug=ember-4")
  expect chords(tab, ".thread").has("BD")
  strike(tab, "BD=1")
  tab.click("Hint")
  expect not chords(tab, ".thread").has("BD") and advice(tab) == "Striking 1 from BD is a mistake."

  cut(tab, "BD")
  tab.click("Hint")
  expect cuts(tab) == ["BD"] and tab.count(css(".struck")) == 0
  expect not advice(tab).contains("mistake") and tab.is_visible("Fill it in")

  cut(tab, "BD")
  expect strikes(tab) == "1" and not chords(tab, ".thread").has("BD")
  tab.click("Hint")
  tab.click("Lift it")
  expect tab.count(css(".strikes, .struck")) == 0 and chords(tab, ".thread").has("BD")
}

test "a wrong number is pointed out before a wrong strike" with test_tabs {
  tab = open_tab("/?slug=ember-4")
  strike(tab, "BD=1")
  fill(tab, "EG=7")
  for words in ["The number in EG is a mistake.", "Striking 1 from BD is a mistake."] {
    tab.press("h")
    expect advice(tab) == words
    tab.press("h")
  }

  expect tab.is_disabled("Start over")
}
