// Rules that have to hold through any run of moves. These play coral-1, whose numbers go up to 13.
import json
import test_tabs { BrowserTab, css, open_tab }
import ./page_helpers { bead, corner, cut, fill, frill, look_away, saved_logbook, strike, try_in }

with test_tabs

// There are few enough for moves to meet. AC and BD cross, and AD is a given.
table Spot | chord: Str {
  ac       | "AC"
  bd       | "BD"
  be       | "BE"
  ad       | "AD"
}

table Key  | label: Str {
  zero     | "0"
  one      | "1"
  two      | "2"
  erase    | "backspace"
  escape   | "escape"
  right    | "right"
  through  | "x"
  hint     | "h"
  trial    | "t"
  keep     | "k"
  drop     | "d"
  rule_out | "r"
  undo     | "control+z"
  redo     | "control+y"
}

table Button | label: Str {
  hint       | "Hint"
  fill_in    | "Fill it in"
  take_out   | "Take it out"
  start_over | "Start over"
  trial      | "Try"
  rule_out   | "Rule out"
  lift       | "Lift the strike on 1"
}

type Move = choose(Spot) | join(Spot) | press(Key) | click(Button)
type Moves = List<Move> where it.size <= 12

fn open_coral() -> BrowserTab { open_tab("/?slug=coral-1") }

fn make(tab: BrowserTab, move: Move) {
  match move {
    :choose(spot) => tab.click(bead(spot.chord))
    :join(spot) => cut(tab, spot.chord)
    :press(key) => tab.press(key.label)
    :click(button) => if tab.is_visible(button.label) and tab.is_enabled(button.label) {
      tab.click(button.label)
    }
  }
}

// The bead or the corner that's chosen.
fn chosen(tab: BrowserTab) -> Text? {
  target = css("[aria-pressed=true]")
  if tab.count(target) == 0 { none } else { tab.attribute(target, "aria-label") }
}

// How many beads are in pencil, have strikes, and are on trial.
fn marks(tab: BrowserTab) -> Text {
  ["pencil", "struck", "on trial"]
    .map(word => "{tab.count(css(".cell[aria-label*='{word}']"))}")
    .join(" ")
}

test "whatever is chosen stays chosen through a look at another window" (moves: Moves) {
  set_time_limit(120s)
  tab = open_coral()
  for move in moves {
    make(tab, move)
    before = chosen(tab) else continue
    look_away(tab)
    expect chosen(tab) == before
  }
}

test "H changes the frill just when a hint offers to" (moves: Moves) {
  set_time_limit(120s)
  tab = open_coral()
  tab.press("h")
  for move in moves { make(tab, move) }

  is_offered = tab.texts(css(".saying button")).any(it => it is not "Let it ripple" | "Cut through")
  before = (frill(tab), marks(tab))
  tab.press("h")
  expect ((frill(tab), marks(tab)) != before) == is_offered
}

// The arrows, Undo and Redo are meant to repeat.
test "a key that's held does no more than one that's pressed" {
  key = each("1", "backspace", "escape", "h", "t", "enter", "space")
  target = each(bead("AC"), corner("B"))
  tab = open_coral()
  tab.focus(target)
  tab.key_down(key)
  pressed = (frill(tab), chosen(tab))
  for _ in 0..2 {
    tab.key_repeat(key)
    expect (frill(tab), chosen(tab)) == pressed
  }
}

test "no move erases a number that this tab hasn't heard of" (moves: Moves, last: Move) {
  set_time_limit(120s)
  tab = open_coral()
  tab.click(bead("AC"))
  for move in moves { make(tab, move) }

  var logbook = saved_logbook(tab)
  logbook.sheets.get_or_insert("coral-1", Map())["DH"] = 99
  tab.store(:local, "logbook", json.encode(logbook), is_heard: false)
  make(tab, last)
  tab.reload()
  expect tab.texts(bead("DH")) == ["99"]
}

type TrialMove = type_in(Spot, Numeral) | join(Spot) | cut_through(Spot) | erase | hint | reload
type TrialMoves = List<TrialMove> where it.size <= 5

test "whatever is done in a trial, Drop gives back the board, and Rule out adds one strike" (
  moves: TrialMoves,
  rules_out: Bool,
) {
  set_time_limit(120s)
  tab = open_coral()
  fill(tab, "BE=2")
  strike(tab, "BD=2")
  before = (frill(tab), tab.count(css(".thread")))
  try_in(tab, "DH=7")
  for move in moves {
    match move {
      :type_in(spot, numeral) => fill(tab, "{spot.chord}={numeral.digits}")
      :join(spot) => cut(tab, spot.chord)
      :cut_through(spot) => {
        cut(tab, spot.chord)
        tab.press("x")
      }
      :erase => tab.press("backspace")
      :hint => {
        tab.click("Hint")
        if tab.is_visible("Pencil it in") { tab.click("Pencil it in") }
      }
      :reload => tab.reload()
    }
  }

  if rules_out { fill(tab, "DH=8") }
  tab.click(if rules_out { "Rule out" } else { "Drop" })
  expect (frill(tab), tab.count(css(".thread"))) == before
  expect marks(tab) == if rules_out { "0 4 0" } else { "0 2 0" }
  expect tab.attribute(bead("BD"), "aria-label") == "BD, blank, 2 struck"
  if rules_out {
    expect tab.attribute(bead("DH"), "aria-label") == "DH, blank, 8 struck"
  }
}

table Numeral | digits: Str {
  one         | "1"
  two         | "2"
  twelve      | "12"
}

type Edit = write(Spot, Numeral) | undo | redo | start_over
type Edits = List<Edit> where it.size <= 6

test "Undo and Redo walk through just the frills that whole moves have left" (edits: Edits) {
  set_time_limit(120s)
  tab = open_coral()
  var frills: List<Text> = [frill(tab)], at = 0

  // Going through them twice writes numbers over themselves.
  for step in edits + edits {
    match step {
      :write(spot, numeral) => fill(tab, "{spot.chord}={numeral.digits}")
      :start_over => make(tab, :click(:start_over))
      :undo => {
        make(tab, :press(:undo))
        at = max(at - 1, 0)
      }
      :redo => {
        make(tab, :press(:redo))
        at = min(at + 1, frills.size - 1)
      }
    }

    if step is :write(_, _) | :start_over and frill(tab) != frills[at] {
      at += 1
      frills.truncate(at)
      frills.push(frill(tab))
    }

    expect frill(tab) == frills[at]
    expect tab.is_enabled("Undo") == (at > 0) and tab.is_enabled("Redo") == (at < frills.size - 1)
  }
}
