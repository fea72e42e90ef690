import test_tabs { css, open_tab }

with test_tabs

test "the first frill shows its givens twice, between rows of ones" {
  tab = open_tab("/")
  expect tab.texts(css(".cell")).map(text => if text == "" { "." } else { text }).join("")
    == ".4.2.2" + ".3..3" + "2.2.4."
  expect tab.count(css(".border", text: "1")) == 10
}
