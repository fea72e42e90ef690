import test_tabs { css, open_tab }
import ./page_helpers { advice, finish_apricot }

with test_tabs

test "a finished puzzle leads to the next, and Back returns to it" {
  tab = open_tab("/")
  finish_apricot(tab)
  tab.click("Next slug")
  expect tab.texts(css(".name")) == ["Lemon Skirt"] and tab.is_disabled("Undo")
  expect tab.texts(css(".habitat")) == ["Rock pool · no. 1"]
  tab.back()
  expect advice(tab).starts_with("Every diamond holds, and the Apricot Ruffle")
}

test "a link that names no puzzle says so" {
  tab = open_tab("/?slug=squid-4")
  expect tab.is_visible("That link doesn’t name a slug, so here’s another.")
  expect tab.address() == "/?slug=apricot-1"
}
