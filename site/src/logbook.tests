import test_tabs { css, open_blank_tab, open_tab }
import ./play { advice, bead, cut, fill, frill }

fn logbook_with(found: [Species]) -> Logbook {
  Logbook { sightings: Map.of(found, it => (Text(it.name), Sighting { serials: [1, 2, 4] })) }
}

test "the next puzzle is of a species that's still to be found, if there is one" {
  expect logbook_with([:apricot, :lemon]).puzzle_after(:apricot).code() == "coral-1"
  expect logbook_with([:jade]).puzzle_after(:jade).code() == "harlequin-1"
  expect logbook_with([:empress, :apricot]).puzzle_after(:empress).code() == "lemon-1"
  expect logbook_with(Species.all).puzzle_after(:jade).code() == "jade-3"
}

test "a reload keeps the numbers, and a bare address goes back to the last puzzle" with test_tabs {
  tab = open_tab("/")
  expect tab.address() == "/?slug=apricot-1"
  fill(tab, "BD=1 CF=7")
  tab.click("Undo")
  tab.reload()
  expect frill(tab) == ".412.2" + ".3..3" + "2.2.41"

  tab.visit("/?slug=lemon-2")
  expect tab.count(css(".knob")) == 7
  expect open_tab("/").address() == "/?slug=lemon-2"
}

test "a finished puzzle leads to the next, and Back returns to it" with test_tabs {
  tab = open_tab("/")
  fill(tab, "BD=1 BE=1 BF=1 CF=3")
  tab.click("Next slug")
  expect tab.texts(css(".name")) == ["Lemon Skirt"] and tab.is_disabled("Undo")
  expect tab.texts(css(".habitat")) == ["Rock pool · no. 1"]
  tab.back()
  expect advice(tab).starts_with("Every diamond holds, and the Apricot Ruffle")
}

test "a link that names no puzzle says so" with test_tabs {
  tab = open_tab("/?slug=squid-4")
  expect tab.is_visible("That link doesn’t name a slug, so here’s another.")
  expect tab.address() == "/?slug=apricot-1"
}

test "two tabs share a puzzle's numbers, and Undo can't erase the other's" with test_tabs {
  (one, other, elsewhere) = (open_tab("/"), open_tab("/"), open_tab("/?slug=mint-1"))
  fill(one, "BD=1")
  cut(elsewhere, "AC")
  expect not one.is_disabled("Undo")
  fill(other, "CF=3")
  expect frill(one) == ".412.2" + "33.33" + "2.2.41" and frill(other) == frill(one)
  expect one.is_disabled("Undo")
  elsewhere.reload()
  expect elsewhere.texts(bead("AC")) == ["1"]
}

test "saved numbers that break the rules are left out" with test_tabs {
  tab = open_tab("/")
  sheet = `{"AC":9,"BD":1,"CF":1,"BE":0,"BF":-2,"DF":100,"AJ":2}`
  tab.store(:local, "logbook", `{"last_played":"?","sheets":{"apricot-1":` + sheet + "}}")
  tab.reload()
  expect frill(tab) == ".412.2" + ".3..3" + "2.2.41"
}

test "play goes on when nothing can be saved" with test_tabs {
  tab = open_blank_tab()
  tab.set_storage_full(true)
  tab.visit("/")
  fill(tab, "BD=1 BE=1 BF=1 CF=3")
  tab.click("Next slug")
  expect tab.texts(css(".name")) == ["Lemon Skirt"]
}
