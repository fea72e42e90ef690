// A finished frill, which is built in a way that can't break the diamond rule.
//
// Each corner of the polygon is given an arrow with whole coordinates, and a chord's number is the
// area that its two arrows span. Gluing a triangle to a side adds a corner whose arrow is the sum
// of its neighbors'. The diamond rule is then an identity about areas.
import random { Rng }
import ./band { Place }
import ./polygon { Chord, Sides, corner_at }

part proofs/frill

data Arrow { x: u16, y: u16 }

fn area(a: Arrow, b: Arrow) -> Int { Int(a.x) * b.y - Int(a.y) * b.x }

// The arrows all turn the same way, and those at the two ends of a side span an area of 1.
spec fn is_fan(arrows: [Arrow]) -> Bool {
  arrows.size >= 2
    and arrows[0] == Arrow { x: 1, y: 0 }
    and arrows[arrows.size - 1] == Arrow { x: 0, y: 1 }
    and (every i in 1..arrows.size { area(arrows[i - 1], arrows[i]) == 1 })
    and (every j in 0..arrows.size {
      every i in 0..j { area(arrows[i], arrows[j]) >= 1 }
    })
}

pub type Frill { pub readonly sides: Sides, arrows: List<Arrow> }
  claim @arrows.size == @sides and is_fan(@arrows)

// Glues triangles together at random until they make a polygon with this many sides.
pub fn Frill.grow(sides: Sides, edit rng: Rng) -> Frill {
  claim result.sides == sides

  var arrows: List<Arrow> = [Arrow { x: 1, y: 0 }, Arrow { x: 0, y: 1 }]
  while arrows.size < sides { glue_triangle(edit arrows, 1 + rng.below(arrows.size - 1)) }

  Frill { sides, arrows }
}

fn glue_triangle(edit arrows: List<Arrow>, at: Int) {
  proved require is_fan(arrows) and 0 < at < arrows.size
  claim is_fan(arrows) and arrows.size == old arrows.size + 1

  (before, after) = (arrows[at - 1], arrows[at])
  arrows.insert(at, Arrow { x: before.x + after.x, y: before.y + after.y })
}

pub fn Frill.number(self, chord: Chord) -> Int {
  require chord.high < @sides
  claim result >= 1
  claim if chord.is_side(@sides) { result == 1 }

  area(@arrows[chord.low], @arrows[chord.high])
}

// In every diamond, left times right is one more than top times bottom.
pub proof fn every_diamond_holds(frill: Frill, place: Place) {
  require place.is_inner(frill.sides) and place.start < 20

  spec diamond = place.diamond(frill.sides)
  claim frill.number(diamond.left) * frill.number(diamond.right)
    == frill.number(diamond.top) * frill.number(diamond.bottom) + 1

  is_quadrilateral(frill.sides, place)
  spec (left, right) = (diamond.left, diamond.right)
  if left.low < right.low {
    ptolemy(frill, left, right)
    prove between(frill, left.low, right.low) == 1 and between(frill, left.high, right.high) == 1
  } else {
    ptolemy(frill, right, left)
    prove between(frill, left.low, right.high) == 1 and between(frill, right.low, left.high) == 1
  }
}

// A diamond's left and right are the diagonals of a quadrilateral. Two of its sides are the
// diamond's top and bottom, and the other two are sides of the polygon, whose numbers are 1.
proof fn is_quadrilateral(sides: Sides, place: Place) {
  require place.is_inner(sides) and place.start < 20

  spec diamond = place.diamond(sides)
  spec (left, right, top, bottom) = (diamond.left, diamond.right, diamond.top, diamond.bottom)
  spec (low, high) = (left.low, left.high)
  claim left.is_diagonal(sides)
  claim if high < sides - 1 {
    (right.low, right.high) == (low + 1, high + 1)
      and are_either_way(top, bottom, (low + 1, high), (low, high + 1))
  } else {
    (right.low, right.high) == (0, low + 1)
      and are_either_way(top, bottom, (low + 1, high), (0, low))
  }
}

spec fn are_either_way(a: Chord, b: Chord, one: (Int, Int), other: (Int, Int)) -> Bool {
  ((a.low, a.high) == one and (b.low, b.high) == other)
    or ((a.low, a.high) == other and (b.low, b.high) == one)
}

// The diagonals whose number is 1 are the polygon's cuts, and no two of them cross.
pub proof fn cuts_never_cross(frill: Frill, a: Chord, b: Chord) {
  require a.high < frill.sides and b.high < frill.sides
  claim not (frill.number(a) == 1 and frill.number(b) == 1 and a.crosses(b))

  // By Ptolemy's rule, the numbers of two chords that cross multiply to at least 2.
  if a.crosses(b) {
    if a.low < b.low { ptolemy(frill, a, b) } else { ptolemy(frill, b, a) }
  }
}

spec fn between(frill: Frill, low: Int, high: Int) -> Int {
  area(frill.arrows[low], frill.arrows[high])
}

// The product of a quadrilateral's diagonals is the sum of the products of its opposite sides.
proof fn ptolemy(frill: Frill, a: Chord, b: Chord) {
  require a.low < b.low < a.high < b.high < frill.sides
  claim frill.number(a) * frill.number(b)
    == between(frill, a.low, b.low) * between(frill, a.high, b.high)
      + between(frill, b.low, a.high) * between(frill, a.low, b.high)
  claim frill.number(a) * frill.number(b) >= 2
}

// The number on the chord between two positions, or 0 if they're the same corner. Positions go
// twice round the polygon, so that a walk can start from any corner.
pub spec fn Frill.across(self, from: Int, to: Int) -> Int {
  opaque

  if not (0 <= from < 2 * @sides and 0 <= to < 2 * @sides) { return 0 }
  a = if from < @sides { from } else { from - @sides }
  b = if to < @sides { to } else { to - @sides }
  between(self, min(a, b), max(a, b))
}

// Whether a walk from one position to another goes forward, and less than once round.
pub spec fn Frill.is_arc(self, from: Int, to: Int) -> Bool {
  0 <= from <= to < 2 * @sides and to - from < @sides
}

// Whether two positions are joined by a cut or by a side.
pub spec fn Frill.joins(self, from: Int, to: Int) -> Bool { @across(from, to) == 1 }

pub proof fn across_is_number(frill: Frill, from: Int, to: Int) {
  require frill.is_arc(from, to)

  spec sides = frill.sides
  claim if from == to {
    frill.across(from, to) == 0
  } else {
    frill.across(from, to)
      == frill.number(Chord.between(corner_at(sides, from), corner_at(sides, to)))
  }
}

pub proof fn across_is_positive(frill: Frill, from: Int, to: Int) {
  require frill.is_arc(from, to)
  claim if from == to { frill.across(from, to) == 0 } else { frill.across(from, to) >= 1 }
  claim if to - from == 1 or to - from == frill.sides - 1 { frill.across(from, to) == 1 }
}

// Ptolemy's rule, for any four positions in clockwise order.
pub proof fn ptolemy_round(frill: Frill, a: Int, b: Int, c: Int, d: Int) {
  require frill.is_arc(a, d) and a <= b <= c <= d
  claim frill.across(a, c) * frill.across(b, d)
    == frill.across(a, b) * frill.across(c, d) + frill.across(b, c) * frill.across(a, d)

  spec n = frill.sides
  if d < n {
    ptolemy_in_order(frill, a, b, c, d)
  } else if c < n {
    ptolemy_in_order(frill, d - n, a, b, c)
  } else if b < n {
    ptolemy_in_order(frill, c - n, d - n, a, b)
  } else if a < n {
    ptolemy_in_order(frill, b - n, c - n, d - n, a)
  } else {
    ptolemy_in_order(frill, a - n, b - n, c - n, d - n)
  }
}

proof fn ptolemy_in_order(frill: Frill, a: Int, b: Int, c: Int, d: Int) {
  require 0 <= a <= b <= c <= d < frill.sides
  claim between(frill, a, c) * between(frill, b, d)
    == between(frill, a, b) * between(frill, c, d) + between(frill, b, c) * between(frill, a, d)
}

// Whether a table of numbers, one for each two corners in order, obeys the rules of a frieze. The
// last line is for the diamonds that go round the end of the polygon.
pub spec fn is_frieze(sides: Sides, number: fn(Int, Int) -> Int) -> Bool {
  opaque

  number(0, sides - 1) == 1
    and (every j in 0..sides {
      number(j, j) == 0 and every i in 0..j { 1 <= number(i, j) <= 99 }
    })
    and (every j in 0..sides - 1 {
      every i in 0..j {
        number(i, j) * number(i + 1, j + 1) == number(i + 1, j) * number(i, j + 1) + 1
      }
    })
    and (every i in 0..sides - 1 {
      number(i, i + 1) == 1
        and number(i, sides - 1) * number(0, i + 1) == number(i + 1, sides - 1) * number(0, i) + 1
    })
}

// Conway and Coxeter's theorem. With it, what's proved of every Frill is true of every way to fill
// in the band by the rule.
pub proof fn every_frieze_is_a_frill(sides: Sides, number: fn(Int, Int) -> Int) {
  require is_frieze(sides, number)
  claim any frill: Frill {
    frill.sides == sides and every chord: Chord {
      if chord.high < sides { frill.number(chord) == number(chord.low, chord.high) }
    }
  }

  spec arrows = range_list(0, sides).map(corner => arrow_for(sides, number, corner))
  prove every j in 0..sides {
    every i in 0..j { area(arrows[i], arrows[j]) == number(i, j) }
  } by {
    areas_match(sides, number, i, j)
  }

  prove is_fan(arrows)
  spec frill = Frill { sides, arrows }
  prove every chord: Chord {
    if chord.high < sides { frill.number(chord) == number(chord.low, chord.high) }
  }
}
