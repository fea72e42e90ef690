import test_tabs { css, open_tab }
import ./page_helpers { bead }

with test_tabs

test "the arrow keys move the selection and the focus" {
  tab = open_tab("/")
  for (key, name) in [
    ("down", "FB"), ("left", "FB"), ("right", "AC"), ("down", "AD"), ("up", "AC"),
  ] {
    tab.press(key)
    expect tab.is_focused(bead(name)) and tab.attribute(bead(name), "aria-pressed") == "true"
  }

  tab.press("escape")
  expect tab.count(css(".cell[aria-pressed=true]")) == 0
}

test "the left arrow goes back by one bead" {
  tab = open_tab("/")
  tab.click(bead("CE"))
  tab.press("left")
  expect tab.is_focused(bead("BD"))
}

test "a held digit types once, and a digit with Control is left to the browser" {
  tab = open_tab("/?slug=empress-2")
  tab.click(bead("AD"))
  tab.key_down("2")
  tab.key_repeat("2")
  tab.key_up("2")
  tab.press("control+3")
  expect tab.texts(bead("AD")) == ["2"]
}
