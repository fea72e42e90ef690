import test_tabs { css, open_tab }

with test_tabs

test "the help gives the rule and the keys" {
  tab = open_tab("/")
  tab.click("How to play")
  expect tab.is_visible("left × right is one more than top × bottom")
  expect tab.is_visible("Show a hint, or follow it")
  tab.click("Close")
  expect tab.count(css("dialog")) == 0
}

test "How to play mentions Cut through and its key" {
  tab = open_tab("/?slug=ember-4")
  tab.click("How to play")
  expect tab.count(css("dialog b", text: "Cut through")) == 1
  expect tab.is_visible("Cut through, after a cut is refused")
}

test "the help explains trials and strikes, and gives their keys" {
  tab = open_tab("/")
  tab.click("How to play")
  expect ["Try", "Keep", "Drop", "Rule out", "press a strike to lift it"].all(
    words => tab.count(css("dialog b", text: words)) == 1
  )
  expect tab.is_visible("Rule out the trial’s guess")
}
