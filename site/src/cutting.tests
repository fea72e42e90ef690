// What cuts do on the page. Most of these play apricot-1, whose answer is at the top of app.tests.
import test_tabs { css, open_tab }
import ./page_helpers { advice, bead, chords, corner, cut, cuts, fill, frill }

with test_tabs

test "the corners show the first inner row, and the threads show what could be cut" {
  tab = open_tab("/")
  expect tab.texts(css(".knob")) == ["", "4", "", "2", "", "2"]
  expect chords(tab, ".thread") == ["BD", "BE", "BF", "CF", "DF"]
}

test "a 1 in the frill cuts the polygon" {
  tab = open_tab("/")
  fill(tab, "BD=1")
  expect cuts(tab) == ["BD"] and chords(tab, ".chosen") == ["BD"]
  expect tab.attribute(css(".triangle"), "data-corners") == "BCD"
  expect tab.attribute(css(".triangle"), "points") == "128.2,-74.0 128.2,74.0 0.0,148.0"

  // D now has both of its pieces, and CF is crossed.
  expect chords(tab, ".thread") == ["BE", "BF"]
}

test "cuts write ones in the frill, and a closed corner writes its count" {
  tab = open_tab("/")
  cut(tab, "BE BF")
  expect frill(tab) == "14.2.2" + ".31.3" + "2.214."
  cut(tab, "BD")
  expect frill(tab) == "141222" + ".31.3" + "222141"
  expect tab.count(css(".cell.counted")) == 2

  cut(tab, "DB")
  expect frill(tab) == "14.2.2" + ".31.3" + "2.214."
}

test "a cut is refused if it would cross another, or replace a given" {
  tab = open_tab("/")
  cut(tab, "BE CF")
  expect advice(tab) == "A 1 in CF is a cut, and it would cross the cut BE."
  cut(tab, "AD")
  expect advice(tab) == "AD is given as 3, and only a diagonal whose number is 1 can be cut."
  expect cuts(tab) == ["BE"]
}

test "a refusal names all the cuts in the way, in alphabetical order" {
  tab = open_tab("/?slug=ember-4")
  cut(tab, "AE AC BF")
  expect advice(tab) == "A 1 in BF is a cut, and it would cross the cuts AC and AE."
  cut(tab, "AF AD BF")
  expect advice(tab) == "A 1 in BF is a cut, and it would cross the cuts AC, AD and AE."
}

test "a corner whose count can't be met is marked" {
  tab = open_tab("/")
  cut(tab, "CF DF")
  expect tab.attribute(corner("F"), "data-tally") == "wrong"
  expect tab.attribute(corner("F"), "aria-label") == "Corner F, has 3 pieces and needs 2 triangles"
  expect advice(tab) == "The frill says that 2 triangles meet at F, and the cuts there don’t agree."
}

test "a count that came from the polygon can't be erased, and the page says why" {
  tab = open_tab("/")
  cut(tab, "BD BE BF")
  tab.click(bead("DF"))
  tab.press("backspace")
  expect tab.texts(bead("DF")) == ["2"]
  expect advice(tab) == "That’s the count of the triangles at E. To change it, mend a cut there."
}
