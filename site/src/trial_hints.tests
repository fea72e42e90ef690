// Hints while a trial is open.
import test_tabs { css, open_tab }
import ./deduce { numbers_to_try }
import ./hints { hint_for }
import ./page_helpers {
  advice, bead, beads, chords, cut, cuts, fill, frill, strike, strikes, try_in,
}
import ./puzzle { Puzzle, PuzzleId }
import ./species { Species }

const spoiled_diamond =
  "It’s a dead end. The rule can’t hold in the outlined diamond, which is marked ≠."

test "with no guess, a hint asks for one before all else, and offers nothing" with test_tabs {
  tab = open_tab("/")
  try_in(tab, "CF")
  fill(tab, "BD=2")
  before = frill(tab)
  for _ in 0..2 {
    tab.press("h")
    expect advice(tab).starts_with("The trial is on CF. Pencil in a guess there.")
    expect frill(tab) == before and tab.count(css(".saying button")) == 0
  }

  tab.press("3")
  expect tab.texts(bead("CF")) == ["3"]
}

test "ten numbers lead to a dead end, and ruling it out is one step" with test_tabs {
  tab = open_tab("/?slug=ghost-1")
  start = frill(tab)
  try_in(tab, "DF=5")
  fill(tab, "EG=1 DH=15 AD=11 FH=5 AF=4 AG=1 BF=11 BE=8 BD=29")
  ten: List<Text> = ["AD", "AF", "AG", "BD", "BE", "BF", "DF", "DH", "EG", "FH"]
  expect beads(tab, ".pencil") == ten and chords(tab, ".cut.pencil") == ["AG", "EG"]

  tab.click("Hint")
  expect advice(tab) == spoiled_diamond
  points = tab.attribute(css(".outline"), "points") else panic("no outline")
  expect tab.count(css(".tile.wrong [points='{points}']")) == 1

  tab.click("Rule out 5")
  expect frill(tab) == start and cuts(tab) == []
  expect chords(tab, ".struck") == ["DF"] and strikes(tab) == "5"
  tab.click("Undo")
  expect beads(tab, ".pencil") == ten and chords(tab, ".flag") == ["DF"]
  tab.click("Redo")
  expect frill(tab) == start and strikes(tab) == "5" and not tab.is_visible("Drop")

  // The guess would hide its strike, if Undo had left that.
  tab.click("Undo")
  tab.click("Erase")
  expect tab.texts(bead("DF")) == [""] and chords(tab, ".struck") == []
}

test "hints pencil in what the diamonds give, and then say that they go no further" with test_tabs {
  tab = open_tab("/?slug=empress-2")
  try_in(tab, "AI=3")
  for _ in 0..3 {
    tab.click("Hint")
    tab.click("Pencil it in")
  }

  four: List<Text> = ["AH", "AI", "BJ", "HJ"]
  expect beads(tab, ".pencil") == four
  expect four.flat_map(name => tab.texts(bead(name))) == ["5", "3", "2", "2"]
  tab.click("Hint")
  expect advice(tab).starts_with("The diamonds go no further")
    and tab.count(css(".saying button")) == 0

  tab.click("Keep")
  expect beads(tab, ".pencil") == [] and beads(tab, ".cell:not(.given, .blank)") == four
  tab.click("Undo")
  expect beads(tab, ".pencil") == four
}

test "a wrong guess isn't called a mistake, and nor is wrong ink or a wrong strike" with test_tabs {
  tab = open_tab("/?slug=ember-1")
  if each(false, true) {
    strike(tab, "EG=2")
    fill(tab, "CE=9")
  }

  try_in(tab, "EG=1")
  tab.click("Hint")
  expect not advice(tab).contains("mistake")
  tab.click("Pencil it in")
  expect tab.texts(bead("DG")) == ["2"] or tab.texts(bead("AF")) == ["4"]
}

test "a diamond that needs a struck number is a dead end, and Start over is one step"
    with test_tabs {
  tab = open_tab("/?slug=ember-4")
  strike(tab, "CE=5")
  try_in(tab, "BD=1")
  tab.click("Hint")
  expect advice(tab) == "It’s a dead end. The outlined diamond needs 5 in CE, and that’s struck."
  expect tab.count(css(".tile.wrong")) == 0 and tab.count(css(".outline")) == 1
  expect strikes(tab) == "5" and tab.is_visible("Rule out 1")

  tab.click("Start over")
  expect tab.count(css(".flag, .struck, .pencil")) == 0 and not tab.is_visible("Drop")
  tab.click("Undo")
  expect chords(tab, ".flag") == ["BD"] and chords(tab, ".struck") == ["CE"]
}

test "a wrong corner, a crossing and a wrong slicing are dead ends, and a second H rules out"
    with test_tabs {
  (code, guess, names, words, chosen) = each(
    ("empress-2", "BJ=2", "AD AF", "The cuts at corner A don’t agree with its count.", "BJ"),
    (
      "empress-2",
      "BJ=6",
      "EJ",
      "The outlined diamond needs 1 in AI, which would cross the cut EJ.",
      "AI",
    ),
    (
      "aurora-1",
      "BI=1",
      "CI DI EG EI GI",
      "The polygon is all triangles, but they make BF = 7, and it’s given as 13.",
      "BF",
    ),
  )
  tab = open_tab("/?slug={code}")
  try_in(tab, guess)
  cut(tab, names)
  tab.press("h")
  expect advice(tab) == "It’s a dead end. {words}" and chords(tab, ".chosen") == [chosen]
  tab.press("h")
  expect chords(tab, ".struck") == [guess[..2]] and strikes(tab) == guess[3..]
}

// This is one of README.md's known limits.
test "after a slip in pencil, a hint offers to rule out a right guess" with test_tabs {
  tab = open_tab("/?slug=ember-4")
  try_in(tab, "BD=1")
  fill(tab, "CE=9")
  tab.click("Hint")
  expect advice(tab) == spoiled_diamond
  tab.click("Rule out 1")
  tab.click("Hint")
  expect advice(tab) == "Striking 1 from BD is a mistake."
}

test "if a corner and a diamond are both wrong, the advice names the corner and Hint the diamond"
    with test_tabs {
  tab = open_tab("/?slug=apricot-1")
  try_in(tab, "BE=2")
  cut(tab, "CF DF")
  expect advice(tab) == "The frill says that 2 triangles meet at F, and the cuts there don’t agree."
  tab.click("Hint")
  expect advice(tab) == spoiled_diamond
}

test "of the numbers that a factor hint lists, a trial's hints rule out all but the right one" {
  puzzle = Puzzle.deal(PuzzleId { species: Species.all[each(12..16)], serial: each(1..=25) })
  var board = copy puzzle.start
  while hint_for(puzzle, board) is some(:step(step)) {
    if step.reason is :factors(pair) {
      for guess in numbers_to_try(board, pair) {
        board.open_trial(pair.first)
        board.write(pair.first, guess)
        while hint_for(puzzle, board) is some(:step(next)) { board.write(next.chord, next.number) }
        expect (hint_for(puzzle, board) is some(:dead_end(_))) == (guess != step.number)
        if guess == step.number { board.drop_trial() } else { board.rule_out() }
      }

      expect numbers_to_try(board, pair) == [step.number]
    }

    board.write(step.chord, step.number)
  }
}
