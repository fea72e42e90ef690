// The polygon that's hidden in every frill. This file is all proofs, and none of it runs.
import ./band { Place }
import ./frill { Frill, ptolemy_round, across_is_number, across_is_positive }
import ./polygon { Chord, Corner }

spec fn is_triangle(frill: Frill, a: Int, b: Int, c: Int) -> Bool {
  frill.joins(a, b) and frill.joins(b, c) and frill.joins(a, c)
}

// Each triangle at a corner is counted once, by its other two corners in clockwise order.
spec fn triangles_at(frill: Frill, corner: Corner) -> Int {
  triangles_up_to(frill, corner, corner + frill.sides - 1)
}

spec fn triangles_up_to(frill: Frill, corner: Int, last: Int) -> Int {
  range_list(corner + 2, last + 1).sum(far => triangles_on(frill, corner, far))
}

spec fn triangles_on(frill: Frill, corner: Int, far: Int) -> Int {
  range_list(corner + 1, far).count(near => is_triangle(frill, corner, near, far))
}

// How many of the positions from two after a corner up to `last` are joined to it.
pub spec fn joined_up_to(frill: Frill, corner: Int, last: Int) -> Int {
  range_list(corner + 2, last + 1).count(far => frill.joins(corner, far))
}

// The first inner row counts the triangles at each corner, which are one more than its cuts.
pub proof fn first_row_counts_triangles(frill: Frill, corner: Corner) {
  require corner < frill.sides

  spec count = frill.number(Place.of_corner(corner).chord(frill.sides))
  spec last = corner + frill.sides - 1
  claim count == triangles_at(frill, corner)
  claim count == joined_up_to(frill, corner, last)

  across_is_number(frill, corner + 1, last)
  across_counts_joins(frill, corner, last)
  one_triangle_for_each_join(frill, corner, last)
}

// Each triangle round a corner adds 1 to the number that's measured from the corner's neighbor.
proof fn across_counts_joins(frill: Frill, corner: Int, last: Int) {
  require frill.is_arc(corner, last) and corner < last and frill.joins(corner, last)
  decreases last - corner
  claim frill.across(corner + 1, last) == joined_up_to(frill, corner, last)

  across_is_positive(frill, corner + 1, last)
  if last == corner + 1 { return }
  spec near = apex(frill, corner, last)
  across_counts_joins(frill, corner, near)
  ptolemy_round(frill, corner, corner + 1, near, last)
  prove frill.across(corner + 1, last) == frill.across(corner + 1, near) + 1
  prove every far in near + 1..last { not frill.joins(corner, far) } by {
    joins_never_cross(frill, corner, near, far, last)
  }

  prove range_list(near + 1, last).count(far => frill.joins(corner, far)) == 0
}

proof fn one_triangle_for_each_join(frill: Frill, corner: Int, last: Int) {
  require frill.is_arc(corner, last) and corner < last
  decreases last - corner
  claim triangles_up_to(frill, corner, last) == joined_up_to(frill, corner, last)

  if last == corner + 1 { return }
  one_triangle_for_each_join(frill, corner, last - 1)
  one_triangle_on(frill, corner, last)
}

// A cut has just one triangle on each side of it, and a side has just one.
pub proof fn one_triangle_on(frill: Frill, from: Int, to: Int) {
  require frill.is_arc(from, to) and to - from >= 2
  claim triangles_on(frill, from, to) == Int(frill.joins(from, to))

  if frill.joins(from, to) {
    spec top = apex(frill, from, to)
    prove every other in from + 1..to {
      other == top or not is_triangle(frill, from, other, to)
    } by {
      if other != top {
        joins_never_cross(frill, from, min(top, other), max(top, other), to)
      }
    }

    count_differs_at(
      range_list(from + 1, to),
      top - from - 1,
      near => is_triangle(frill, from, near, to),
      near => false,
    )
  }
}

proof fn joins_never_cross(frill: Frill, a: Int, b: Int, c: Int, d: Int) {
  require frill.is_arc(a, d) and a < b < c < d
  claim not (frill.joins(a, c) and frill.joins(b, d))

  ptolemy_round(frill, a, b, c, d)
  across_is_positive(frill, a, b)
  across_is_positive(frill, b, c)
  across_is_positive(frill, c, d)
  across_is_positive(frill, a, d)
}

// No piece of the polygon has four sides or more, since its diagonals would cross no cut.
pub proof fn nothing_is_left_to_cut(frill: Frill, chord: Chord) {
  require chord.high < frill.sides and frill.number(chord) != 1
  claim is_crossed(frill, chord)

  look_for_crossing(frill, chord, 0, frill.sides - 1)
}

pub spec fn is_crossed(frill: Frill, chord: Chord) -> Bool {
  any cut: Chord {
    cut.is_diagonal(frill.sides) and frill.number(cut) == 1 and cut.crosses(chord)
  }
}

// Goes from triangle to triangle toward the chord, until it comes to one that the chord runs
// through.
proof fn look_for_crossing(frill: Frill, chord: Chord, from: Corner, to: Corner) {
  require from <= chord.low and chord.high <= to < frill.sides
  require frill.joins(from, to) and frill.number(chord) != 1
  decreases to - from
  claim is_crossed(frill, chord)

  spec top = apex(frill, from, to)
  if chord.high <= top {
    look_for_crossing(frill, chord, from, top)
  } else if top <= chord.low {
    look_for_crossing(frill, chord, top, to)
  } else {
    spec cut = if from < chord.low {
      Chord { low: from, high: top }
    } else {
      Chord { low: top, high: to }
    }

    across_is_number(frill, cut.low, cut.high)

    // The chord passes under the apex, so it leaves by one of the triangle's other two edges.
    prove cut.is_diagonal(frill.sides) and frill.number(cut) == 1 and cut.crosses(chord)
  }
}

// Fibonacci's numbers, as far as a decagon needs them.
pub spec fn fibonacci(index: Int) -> Int { [0, 1, 1, 2, 3, 5, 8, 13, 21, 34].get(index) else 0 }

// Two digits are enough for any number in a frill.
pub proof fn numbers_are_small(frill: Frill, chord: Chord) {
  require chord.high < frill.sides
  claim frill.number(chord) <= fibonacci(frill.sides - 1) <= 34

  spec (corner, last) = (chord.low, chord.low + frill.sides - 1)
  grows_like_fibonacci(frill, corner, chord.high, corner, last, 0)
}

// Seen from a corner, a triangle's far number is the sum of its near two. `depth` triangles lie
// between the corner and the cut from `from` to `to`, and the target is beyond that cut.
proof fn grows_like_fibonacci(
  frill: Frill,
  corner: Int,
  target: Int,
  from: Int,
  to: Int,
  depth: Int,
) {
  require frill.is_arc(corner, to) and corner <= from <= target <= to and from < to
  require frill.joins(from, to) and depth >= 0 and depth + to - from < frill.sides
  require min(frill.across(corner, from), frill.across(corner, to)) <= fibonacci(depth)
  require max(frill.across(corner, from), frill.across(corner, to)) <= fibonacci(depth + 1)
  decreases to - from
  claim frill.across(corner, target) <= fibonacci(frill.sides - 1)

  if target == from or target == to { return }
  spec top = apex(frill, from, to)
  ptolemy_round(frill, corner, from, top, to)

  // The triangle's three edges are all 1, which turns Ptolemy's rule into a sum.
  prove frill.across(corner, top) == frill.across(corner, from) + frill.across(corner, to)
  if target <= top {
    grows_like_fibonacci(frill, corner, target, from, top, depth + 1)
  } else {
    grows_like_fibonacci(frill, corner, target, top, to, depth + 1)
  }
}

// The third corner of the triangle that stands on a cut or a side. On the way from one end to the
// other, it's the last position whose number to the first end is no more than that to the second.
spec fn apex(frill: Frill, from: Int, to: Int) -> Int {
  opaque

  require frill.is_arc(from, to) and to - from >= 2 and frill.joins(from, to)
  claim from < result < to and is_triangle(frill, from, result, to)

  proof across_is_positive(frill, from, from)

  apex_after(frill, from, to, from)
}

spec fn apex_after(frill: Frill, from: Int, to: Int, tried: Int) -> Int {
  require frill.is_arc(from, to) and to - from >= 2 and frill.joins(from, to)
  require from <= tried < to and frill.across(from, tried) <= frill.across(tried, to)
  decreases to - tried
  claim from < result < to and is_triangle(frill, from, result, to)

  next = tried + 1
  proof across_is_positive(frill, from, tried)
  proof across_is_positive(frill, from, next)
  proof across_is_positive(frill, tried, next)
  proof across_is_positive(frill, tried, to)
  proof across_is_positive(frill, next, to)
  proof ptolemy_round(frill, from, tried, next, to)
  if frill.across(from, next) <= frill.across(next, to) { return apex_after(frill, from, to, next) }
  proof turning_point(
    frill.across(from, tried),
    frill.across(tried, to),
    frill.across(from, next),
    frill.across(next, to),
  )
  tried
}

// c × b is at least a × d + b, so it can be just one more than a × d only if b is 1.
proof fn turning_point(a: Int, b: Int, c: Int, d: Int) {
  require 0 <= a <= b and 0 <= d < c and c * b == a * d + 1
  claim b == 1
}
