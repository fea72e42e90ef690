// Saves that fail, and what happens once they can be made again.
import test_tabs { BrowserTab, css, open_tab }
import ./play { bead, cut, fill, frill }

with test_tabs

// A tab that has a 3 in apricot-1's CF, for which there was no room. There's room again now.
fn tab_with_unsaved_move() -> BrowserTab {
  tab = open_tab("/")
  tab.set_storage_full(true)
  fill(tab, "CF=3")
  tab.click("Dismiss")
  tab.set_storage_full(false)
  tab
}

test "the next move saves an unsaved one, beside what another tab has saved" {
  tab = tab_with_unsaved_move()
  other = open_tab("/?slug=mint-1")
  cut(other, "AC")
  fill(tab, "BD=1")
  tab.reload()
  other.reload()
  expect tab.texts(bead("CF")) == ["3"] and tab.texts(bead("BD")) == ["1"]
  expect other.texts(bead("AC")) == ["1"]
}

test "where both tabs played the same puzzle, the saved board wins" {
  tab = tab_with_unsaved_move()
  other = open_tab("/?slug=apricot-1")
  cut(other, "BE")
  fill(tab, "BD=1")
  for it in [tab, other] {
    expect frill(it) == ".412.2" + ".31.3" + "2.2.41"
    it.reload()
    expect frill(it) == ".412.2" + ".31.3" + "2.2.41"
  }
}
