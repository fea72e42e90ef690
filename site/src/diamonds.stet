// The diamond rule: left times right is one more than top times bottom.
import ./band { Diamond, Place, diamonds_repeat }
import ./board { Board, Entry }
import ./frill { Frill, every_diamond_holds, every_frieze_is_a_frill, is_frieze }
import ./polygon { Chord, Sides, diagonals }
import ./slices { known }
import ./triangulation { numbers_are_small }

part proofs/diamonds

// As many of a diamond's four numbers as are known.
pub data Sum { left: Entry?, right: Entry?, top: Entry?, bottom: Entry? }

pub type Verdict =
  | waiting  // Two or more numbers are missing.
  | needs(number: Entry)
  | impossible  // One number is missing, and none would fit.
  | holds
  | broken

// Whether a diamond is one of a frill's, and is the way up that `all_diamonds` has it.
pub spec fn is_listed(sides: Sides, diamond: Diamond) -> Bool {
  opaque

  claim if result {
    diamond.left.high < sides
      and diamond.right.high < sides
      and diamond.top.high < sides
      and diamond.bottom.high < sides
  }

  diamond.left.is_diagonal(sides) and diamond == Place.of_chord(diamond.left).diamond(sides)
}

// Each diamond of the frill once, although the band shows most of them twice.
pub fn all_diamonds(sides: Sides) -> List<Diamond> {
  claim every place: Place {
    if place.begins_diamond(sides) {
      result.has(place.diamond(sides)) or result.has(place.diamond(sides).upside_down())
    }
  } by {
    diamonds_repeat(sides, place)
  }

  claim every diamond in result { is_listed(sides, diamond) }

  diagonals(sides).map(chord => Place.of_chord(chord).diamond(sides))
}

pub fn Sum.of(board: Board, diamond: Diamond) -> Sum {
  Sum {
    left: known(board, diamond.left),
    right: known(board, diamond.right),
    top: known(board, diamond.top),
    bottom: known(board, diamond.bottom),
  }
}

pub fn Sum.known_count(self) -> Int {
  claim result
    == Int(@left is not none)
      + Int(@right is not none)
      + Int(@top is not none)
      + Int(@bottom is not none)

  [@left, @right, @top, @bottom].count(it => it is not none)
}

// Whether the rule holds with `filler` in each blank.
spec fn holds_with(sum: Sum, filler: Entry) -> Bool {
  (sum.left else filler) * (sum.right else filler)
    == (sum.top else filler) * (sum.bottom else filler) + 1
}

pub fn Sum.verdict(self) -> Verdict {
  claim (result is :waiting) == (@known_count() < 3)
  claim (result is :holds) == (@known_count() == 4 and holds_with(self, 1))
  claim (result is :broken) == (@known_count() == 4 and not holds_with(self, 1))
  claim if @known_count() == 3 {
    every number: Entry { (result == :needs(number)) == holds_with(self, number) }
  }

  match (@left, @right, @top, @bottom) {
    (some(left), some(right), some(top), some(bottom)) => {
      if left * right == top * bottom + 1 { :holds } else { :broken }
    }
    (some(beside), none, some(top), some(bottom))
        | (none, some(beside), some(top), some(bottom)) => {
      missing_factor(top * bottom + 1, beside)
    }
    (some(left), some(right), some(opposite), none)
        | (some(left), some(right), none, some(opposite)) => {
      missing_factor(left * right - 1, opposite)
    }
    else => :waiting
  }
}

fn missing_factor(product: Size, factor: Entry) -> Verdict {
  claim result is :needs(_) | :impossible
  claim every number: Entry { (result == :needs(number)) == (number * factor == product) }

  if product % factor != 0 { return :impossible }
  :needs(Entry.of(product / factor) else return :impossible)
}

pub fn Verdict.is_wrong(self) -> Bool { self is :broken | :impossible }

pub fn verdict(board: Board, diamond: Diamond) -> Verdict { Sum.of(board, diamond).verdict() }

// While the board has no mistake, no diamond is marked wrong, and what one needs is right.
pub proof fn verdict_is_right(board: Board, frill: Frill, diamond: Diamond) {
  require board.fits(frill) and is_listed(board.sides, diamond)
  claim not verdict(board, diamond).is_wrong()
  claim every chord in diamond.chords() {
    if known(board, chord) is none and verdict(board, diamond) is :needs(number) {
      number == frill.number(chord)
    }
  }

  listed_diamond_holds(frill, diamond)
  spec sum = Sum.of(board, diamond)
  if sum.known_count() == 3 {
    spec blank = if sum.left is none {
      diamond.left
    } else if sum.right is none {
      diamond.right
    } else if sum.top is none {
      diamond.top
    } else {
      diamond.bottom
    }

    numbers_are_small(frill, blank)
    prove holds_with(sum, frill.number(blank))
  }
}

pub proof fn listed_diamond_holds(frill: Frill, diamond: Diamond) {
  require is_listed(frill.sides, diamond)
  claim frill.number(diamond.left) * frill.number(diamond.right)
    == frill.number(diamond.top) * frill.number(diamond.bottom) + 1

  every_diamond_holds(frill, Place.of_chord(diamond.left))
}

// A board is judged by the rule alone, and never by comparing it with the hidden frill.
pub fn is_solved(board: Board) -> Bool {
  claim result == every chord in diagonals(board.sides) {
    is_true_diamond(board, Place.of_chord(chord).diamond(board.sides))
  }

  prove every diamond: Diamond {
    (verdict(board, diamond) is :holds) == is_true_diamond(board, diamond)
  }

  diagonals(board.sides)
    .all(chord => verdict(board, Place.of_chord(chord).diamond(board.sides)) is :holds)
}

// Those diamonds stand for all the others.
pub proof fn solved_band_holds_everywhere(board: Board, place: Place) {
  require is_solved(board) and place.begins_diamond(board.sides)
  claim is_true_diamond(board, place.diamond(board.sides))

  spec diamond = place.diamond(board.sides)
  diamonds_repeat(board.sides, place)
  prove diagonals(board.sides).has(diamond.left)
}

spec fn is_true_diamond(board: Board, diamond: Diamond) -> Bool {
  left = known(board, diamond.left) else return false
  right = known(board, diamond.right) else return false
  top = known(board, diamond.top) else return false
  bottom = known(board, diamond.bottom) else return false
  left * right == top * bottom + 1
}

// Whether every bead shows this frill's number, whether it's written or a corner supplies it.
pub spec fn shows(board: Board, frill: Frill) -> Bool {
  board.sides == frill.sides and every chord: Chord {
    if chord.is_diagonal(board.sides) {
      known(board, chord) is some(number) and number == frill.number(chord)
    }
  }
}

// However a board came to be solved, it's the frill of some sliced polygon.
pub proof fn solved_board_is_a_frill(board: Board) {
  require is_solved(board)
  claim any frill: Frill { shows(board, frill) and board.fits(frill) }

  solved_board_is_a_frieze(board)
  every_frieze_is_a_frill(board.sides, (low, high) => reading(board, low, high))
  prove every frill: Frill {
    if frill.sides == board.sides and every chord: Chord {
      if chord.high < board.sides { frill.number(chord) == reading(board, chord.low, chord.high) }
    } {
      shows(board, frill) and board.fits(frill)
    }
  } by {
    prove every chord: Chord {
      if chord.is_diagonal(board.sides) {
        known(board, chord) is some(number) and number == reading(board, chord.low, chord.high)
      }
    }
  }
}

pub proof fn solved_board_shows_its_frill(board: Board, frill: Frill) {
  require is_solved(board) and board.fits(frill)
  claim shows(board, frill)

  prove every chord: Chord {
    if chord.is_diagonal(board.sides) { known(board, chord) is not none }
  }
}

// A right answer is never turned down.
pub proof fn shown_frill_is_solved(board: Board, frill: Frill) {
  require shows(board, frill)
  claim is_solved(board)

  prove every chord in diagonals(board.sides) {
    is_true_diamond(board, Place.of_chord(chord).diamond(board.sides))
  } by {
    listed_diamond_holds(frill, Place.of_chord(chord).diamond(board.sides))
  }
}

// How many of a diamond's numbers the player can see, with the borders' ones and corners' counts.
pub spec fn numbers_seen(board: Board, diamond: Diamond) -> Int {
  Int(known(board, diamond.left) is not none)
    + Int(known(board, diamond.right) is not none)
    + Int(known(board, diamond.top) is not none)
    + Int(known(board, diamond.bottom) is not none)
}

// Whether some diamond has three known numbers or more, so that the rule can be used at once.
pub fn has_foothold(board: Board) -> Bool {
  claim result == any place: Place {
    place.begins_diamond(board.sides) and numbers_seen(board, place.diamond(board.sides)) >= 3
  }

  all_diamonds(board.sides).any(diamond => Sum.of(board, diamond).known_count() >= 3)
}

pub fn blanks(board: Board) -> List<Chord> {
  diagonals(board.sides).filter(chord => known(board, chord) is none)
}
