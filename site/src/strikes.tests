// Ruling out, and the strikes that it leaves.
import test_tabs { css, open_tab }
import ./page_helpers {
  advice, bead, chords, fill, look_away, open_with_save, strike, strikes, try_in,
}
import ./polygon { diagonals }

with test_tabs

test "a bead and its twin list their strikes in rising order, and pressing one lifts it" {
  tab = open_tab("/?slug=empress-2")
  strike(tab, "AI=12 IA=6 AI=1 AI=6 BJ=3")
  expect strikes(tab) == "3"
    and chords(tab, ".struck") == ["AI", "BJ"]
    and tab.count(css(".struck")) == 4
  for name in ["AI", "IA"] {
    tab.click(bead(name))
    expect strikes(tab) == "1 6 12"
    expect tab.attribute(bead(name), "aria-label") == "{name}, blank, 1 struck, 6 struck, 12 struck"
  }

  expect not chords(tab, ".thread").has("AI") and chords(tab, ".thread").has("BJ")
  tab.click("Lift the strike on 1")
  expect strikes(tab) == "6 12" and chords(tab, ".thread").has("AI")
  tab.click("Undo")
  expect strikes(tab) == "1 6 12"
  tab.click("Redo")
  tab.reload()
  tab.click(bead("AI"))
  expect strikes(tab) == "6 12"
}

test "in a trial, strikes show until their bead has a number, and can't be lifted" {
  tab = open_tab("/?slug=empress-2")
  strike(tab, "AI=6")
  try_in(tab, "AI")
  expect strikes(tab) == "6" and tab.is_disabled("Lift the strike on 6")
  tab.press("6")
  expect tab.texts(bead("AI")) == ["6"] and tab.count(css(".strikes, .struck")) == 0
  tab.click("Keep")
  tab.click("Erase")
  expect strikes(tab) == "6" and tab.is_enabled("Lift the strike on 6")
}

test "R rules out a guess and chooses its bead, but a corner's count is no guess" {
  tab = open_tab("/?slug=ember-4")
  try_in(tab, "AC")
  fill(tab, "AD=1 BD=1")
  expect tab.texts(bead("AC")) == ["2"] and tab.is_disabled("Rule out")
  tab.press("r")
  expect advice(tab) == "There’s nothing to rule out until AC has a guess."
  fill(tab, "AC=2 CE=5")
  tab.press("r")
  look_away(tab)
  expect tab.attribute(bead("AC"), "aria-pressed") == "true" and strikes(tab) == "2"
  expect tab.count(css(".cell:not(.given, .blank)")) == 0
}

test "with every number struck from every bead, each is still listed and can be lifted" {
  set_time_limit(120s)
  numbers = List.filled_by(99, i => "{i + 1}")
  all = diagonals(10).map(chord => "\"{chord.name()}\":[{numbers.join(",")}]").join(",")
  text = `{"sheets":{"empress-2":{}},"margins":{"empress-2":{"strikes":{` + all + "}}}}"
  tab = open_with_save("/?slug=empress-2", text)
  tab.click(bead("AI"))
  expect strikes(tab) == numbers.join(" ") and tab.count(css(".thread")) == 0
  tab.click("Lift the strike on 99")
  tab.click("Hint")
  expect advice(tab).starts_with("Striking")
    and tab.count(css(".struck")) == tab.count(css(".blank.cell"))
}
