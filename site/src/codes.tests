// Links and saved games name a puzzle only by its code, so every code has to deal the same puzzle
// for good. If one of these tests fails, change the dealer back, and leave the table as it is.
import crc
import test_tabs { css, open_tab }
import ./polygon { diagonals }
import ./puzzle { Puzzle, PuzzleId }
import ./species { Species }

// Each species' name, the givens of its first puzzle, and a checksum of the givens of 101 puzzles.
const pins: List<(Text, Text, u32)> = [
  ("apricot", "AC=4 AD=3 AE=2 CE=2", 0x1d2c290a),
  ("lemon", "AD=3 BE=3 CF=2 DF=3 DG=2", 0x2d4006c0),
  ("coral", "AD=2 AF=2 AG=3 CF=3 CH=2 EG=2", 0x88153be4),
  ("candy", "AC=2 BE=3 BG=5 BI=3 CF=3 CH=13 EG=4", 0x742d4b0c),
  ("mint", "BE=2 BF=5 CE=3", 0xb332f5cb),
  ("leaf", "AE=2 BD=4 BE=3 EH=5", 0xabca0ff7),
  ("jade", "AC=4 AD=3 DI=2 EG=5", 0x392226bc),
  ("harlequin", "AG=2 AH=5 BG=7 CH=13 DG=3 EH=11", 0x01478195),
  ("lilac", "AD=5 AE=2 DF=4", 0xd0fe149b),
  ("dragon", "AC=3 AE=1 CG=7 DH=3", 0xa4cbb34b),
  ("orchid", "AF=4 AH=2 CG=5 CH=4 DI=1", 0x07b08168),
  ("peacock", "AC=1 AI=4 DG=1 DJ=2 EH=7", 0xc189f8a1),
  ("ember", "AD=5 AE=3 BG=2", 0xf735d307),
  ("ghost", "AE=3 BG=3 DG=4 EH=4", 0x6fdaaddc),
  ("aurora", "AE=2 BD=2 BF=13 DF=3 EH=2", 0x0f314cc2),
  ("empress", "AE=3 BF=3 BG=2 CI=3 FJ=3", 0x3c3b3a21),
]

fn givens_of(code: Str) -> Text {
  puzzle = Puzzle.deal(PuzzleId.parse(code) else panic("{code} is no longer a code"))
  puzzle.start.numbers.map((chord, number) => "{chord.name()}={number}").sorted().join(" ")
}

test "every species is pinned" {
  expect Species.all.map(species => Text(species.name)) == pins.map(pin => pin.0)
}

test "a code always deals the same puzzle" {
  expect givens_of("mint-2") == "BG=2 CG=7 DG=5"
  expect givens_of("lilac-2") == "BF=4 CE=2 DG=1"
  expect givens_of("empress-2") == "BH=8 BI=5 CG=26 DJ=3"
  for (name, givens, _) in pins { expect givens_of("{name}-1") == givens }
}

// A small change to the reasoning may alter only one deal in a hundred.
test "each species' first hundred puzzles, and its last, stay as they are" {
  set_time_limit(120s)
  (name, _, checksum) = pins[each(0..16)]
  dealt = List.filled_by(100, i => givens_of("{name}-{i + 1}")) + [givens_of("{name}-999999")]
  expect crc.crc32(0, dealt.join("\n")) == checksum
}

// The tests above run as native code, and players get JavaScript.
test "a link opens the same puzzle in the browser" with test_tabs {
  (name, givens, _) = pins[each(0..16)]
  tab = open_tab("/?slug={name}-1")
  shown = diagonals(10).flat_map(chord => {
    tab.texts(css(".given[aria-label^='{chord.name()},']")).map(text => "{chord.name()}={text}")
  })

  expect shown.join(" ") == givens
}
