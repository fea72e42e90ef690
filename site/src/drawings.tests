// These check that each line and tile is drawn at the corners or the beads that it stands for.
import test_tabs { BrowserTab, css, open_tab }
import ./page_helpers { bead, chords, corner, cut, cuts, fill, finish_apricot, middle }

with test_tabs

// Where an element has been moved to, as in "128.2,-74.0".
fn spot(tab: BrowserTab, target: Str) -> Text {
  transform = tab.attribute(target, "transform") else panic("{target} hasn't been moved")
  transform.replace("translate(", "").replace(")", "")
}

// The spots of corners such as "ABD".
fn corner_spots(tab: BrowserTab, letters: Str) -> Text {
  letters.chars.map(letter => spot(tab, corner("{letter}"))).list().join(" ")
}

fn bead_spot(tab: BrowserTab, name: Str) -> Text {
  spot(tab, css("g:has(> .cell[aria-label^='{name},'])"))
}

// A selector for the diamond that has these beads on its left and its right.
fn joining(tab: BrowserTab, left: Str, right: Str) -> Text {
  "[points^='{bead_spot(tab, left)} '][points*=' {bead_spot(tab, right)} ']"
}

test "threads, cuts and triangles run between their own corners" {
  tab = open_tab("/?slug=dragon-1")
  cut(tab, "BE")
  expect chords(tab, ".thread").size > 3
  for name in chords(tab, ".thread") {
    expect tab.attribute(css(".thread[data-chord={name}]"), "d") == "M{corner_spots(tab, name)}"
  }

  expect tab.attribute(css("[data-chord=BE] .line"), "d") == "M{corner_spots(tab, "BE")}"
  expect tab.attribute(css(".triangle"), "points") == corner_spots(tab, "ABE")
  expect tab.attribute(css(".rim"), "points") == corner_spots(tab, "ABCDEFGH")

  // AE is a given.
  expect cuts(tab) == ["AE", "BE"] and chords(tab, ".cut.fixed") == ["AE"]
}

test "each corner's letter is beside it" {
  tab = open_tab("/?slug=dragon-1")
  for letter in "ABCDEFGH".chars {
    label = middle(tab, css(".polygon .letter", text: "{letter}"))
    knob = middle(tab, corner("{letter}"))
    expect (label.x - knob.x).hypot(label.y - knob.y) < tab.bounding_box(corner("A")).width
  }
}

test "the knife runs from the held corner to the pointer, but not on a finished polygon" {
  tab = open_tab("/")
  for knives in [1, 0] {
    tab.point_at(css(".polygon"), 128.0, -74.0)
    tab.pointer_down()
    tab.point_at(css(".polygon"), 40.0, 60.0)
    expect tab.count(css(".knife[points='128.2,-74.0 40.0,60.0']")) == knives
    tab.pointer_up()
    finish_apricot(tab)
  }
}

test "the diamonds that are marked ≠ are the ones that can't hold" {
  tab = open_tab("/")
  fill(tab, "BD=2")
  expect tab.texts(css(".tile text")) == ["≠", "≠", "≠"]

  // The first and the last are broken, and no number could finish the second.
  for (left, right) in [("AC", "BD"), ("AD", "BE"), ("CA", "DB")] {
    mark = middle(tab, css(".tile.wrong polygon{joining(tab, left, right)} + text"))
    expect middle(tab, bead(left)).x < mark.x < middle(tab, bead(right)).x
  }
}

test "a hint outlines its own diamond, and chooses the bead that's on it" {
  tab = open_tab("/?slug=ember-1")
  tab.click("Hint")
  expect tab.count(css(".outline")) == 1
  expect tab.count(css(".outline{joining(tab, "EG", "FA")}")) == 1

  // The fourth hint comes back to this diamond for AF, whose other bead is a long way off.
  for _ in 0..3 {
    tab.click("Fill it in")
    tab.click("Hint")
  }

  expect tab.count(css(".outline{joining(tab, "EG", "FA")}")) == 1
  expect tab.attribute(bead("FA"), "aria-pressed") == "true"
}

test "beads, sums and the slug are styled by what they show" {
  tab = open_tab("/")
  fill(tab, "BD=1")
  expect tab.texts(css(".cell.cut")) == ["1", "1"]
  expect tab.texts(css(".cell.blank")) == ["", "", "", "", "", "", ""]
  expect tab.texts(css(".lens .holds .sum")) == ["4×1 = 1×3+1"]
  expect tab.count(css(".slug.solved")) == 0
  fill(tab, "BE=1 BF=1 CF=3")
  expect tab.count(css(".slug.solved")) == 1
}

// A small diamond's left, right, top and bottom.
fn figure(tab: BrowserTab, within: Str) -> List<Text> {
  spots = ["[x='-26']", "[x='26']", "[y='-26']", "[y='26']"]
  spots.flat_map(it => tab.texts(css("{within} text{it}")))
}

test "in any picture, a letter that stands alone is a corner's name" {
  tab = open_tab("/")
  tab.click(each(corner("A"), bead("BE"), "Hint", "How to play"))
  labels = tab.texts(css("svg text:not(.letter)"))
  expect labels.filter(it => it.size == 1 and it.upper_ascii()[0] is 'A'..='Z') == []
}

test "the pictures that teach the rules obey them" {
  tab = open_tab("/")
  expect figure(tab, ".lens .rule") == ["←", "→", "↑", "↓"]
  tab.click("How to play")
  expect figure(tab, "dialog") == ["2", "3", "1", "5"]

  // The pentagon is cut from A to C and to D.
  for i, (x, y) in [(0.0, -148.0), (140.8, -45.7), (87.0, 119.7), (-87.0, 119.7), (-140.8, -45.7)] {
    at = "{x.to_fixed(1)},{y.to_fixed(1)}"
    expect tab.texts(css("dialog g[transform='translate({at})']")) == ["{[3, 1, 2, 2, 1][i]}"]
    expect tab.count(css("dialog path[d='M0.0,-148.0 {at}']")) == [0, 0, 1, 1, 0][i]
  }

  for name in ["ABC", "ACD", "ADE"] { expect tab.count(css("dialog [data-corners={name}]")) == 1 }
}

test "each letter is over its corner's count, and the rows are staggered" {
  tab = open_tab("/")
  for (letter, name) in [("A", "FB"), ("B", "AC"), ("F", "EA")] {
    (label, count) = (middle(tab, css(".slug .letter", text: letter)), middle(tab, bead(name)))
    expect (label.x - count.x).abs() < 2.0 and label.y < count.y
  }

  (left, right) = (middle(tab, bead("AD")), middle(tab, bead("BE")))
  (top, bottom) = (middle(tab, bead("BD")), middle(tab, bead("AE")))
  expect left.x < top.x < right.x and (top.x - bottom.x).abs() < 1.0
  expect top.y < left.y < bottom.y and top.y < right.y < bottom.y
}

test "empress-2's B, H and I don't touch the petals" {
  tab = open_tab("/?slug=empress-2")
  for letter in ["B", "H", "I"] {
    box = tab.bounding_box(css(".slug .letter", text: letter))
    expect not tab.bounding_boxes(css(".lobe")).any(petal => petal.overlaps(box))
  }
}

test "a chosen bead shows its diagonal, its corner and its diamonds' numbers" {
  tab = open_tab("/")
  tab.click(bead("BD"))
  expect tab.attribute(css(".chosen"), "d") == "M128.2,-74.0 0.0,148.0"
  expect tab.count(css(".knob.linked")) == 1
  expect tab.attribute(css(".knob.linked"), "aria-label") == "Corner C, has 1 piece"
  expect figure(tab, ".lens li:first-child") == ["4", "?", "1", "3"]
}
