import test_tabs { css, open_tab }
import ./page_helpers { fill, finish_apricot, found, open_guide }

with test_tabs

test "the guide opens any species, and closes" {
  tab = open_tab("/")
  open_guide(tab)
  expect tab.count(css("dialog a")) == 16 and tab.count(css("dialog .triangle")) == 0
  tab.click(css("[data-species=orchid]"))
  expect tab.count(css("dialog")) == 0 and tab.texts(css(".name")) == ["Orchid Shawl"]
  expect tab.count(css(".knob")) == 9
}

test "a finished polygon goes in the guide once, and stays after starting over" {
  tab = open_tab("/")
  for _ in 0..2 {
    finish_apricot(tab)
    tab.click("Start over")
  }

  expect found(tab) == "1/16"
  open_guide(tab)
  expect tab.texts(css("[data-species=apricot] small")) == ["1 solved"]
  expect tab.count(css("dialog .triangle")) == 4
  for name in ["ABF", "BCD", "BDE", "BEF"] {
    expect tab.count(css("[data-species=apricot] [data-corners={name}]")) == 1
  }

  tab.click(css("[data-species=apricot]"))
  expect tab.texts(css(".habitat")) == ["Rock pool · no. 2"]
}

test "keys don't reach the frill behind the guide" {
  tab = open_tab("/")
  fill(tab, "CF=2")
  open_guide(tab)
  tab.press("3")
  tab.press("escape")
  expect tab.count(css("dialog")) == 0 and tab.texts(css(".cell[aria-pressed=true]")) == ["2"]
}

test "the guide lists each species under its depth, and marks the one that's open" {
  tab = open_tab("/?slug=lilac-1")
  expect tab.texts(css(".promise"))
    == ["No diamond starts with three numbers. Begin with the polygon."]
  open_guide(tab)
  expect tab.is_visible("You’ve found 0 of 16 species. Each has as many puzzles as you like.")
  expect tab.texts(css("dialog [data-depth=pool] b"))
    == ["Apricot Ruffle", "Lemon Skirt", "Coral Dancer", "Candy Stripe"]
  expect tab.texts(css("dialog [data-depth=pool] a small"))
    == ["6 corners", "7 corners", "8 corners", "9 corners"]
  expect tab.texts(css("dialog [aria-current=true] b")) == ["Lilac Veil"]
}
