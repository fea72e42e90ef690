// What the advice says when there's no notice or hint to show.
import test_tabs { open_tab }
import ./page_helpers { advice, corner, fill }

with test_tabs

test "the advice names the chosen bead, and counts what's left" {
  tab = open_tab("/")
  expect advice(tab).ends_with(" 5 numbers to go.")
  fill(tab, "BD=1")
  expect advice(tab)
    == "This bead is the diagonal BD, which is cut if it’s 1. It also counts the triangles at C. You have 4 numbers to go."
  fill(tab, "CF=3")
  expect advice(tab)
    == "This bead is the diagonal CF, which is cut if it’s 1. You have 3 numbers to go."
  tab.click(corner("B"))
  expect advice(tab) == "Choose another corner, to make or mend a cut from B."
}

test "the count of what's left doesn't run on from the 1 before it" {
  tab = open_tab("/?slug=empress-2")
  fill(tab, "CH=19")
  expect advice(tab).ends_with("30 numbers to go.") and not advice(tab).contains("1. 30")
}
