// The lemmas behind `every_frieze_is_a_frill`.
part of frill

// A corner's arrow is made of its numbers to the last corner and from the first.
spec fn arrow_for(sides: Sides, number: fn(Int, Int) -> Int, corner: Int) -> Arrow {
  Arrow { x: u16.wrap(number(corner, sides - 1)), y: u16.wrap(number(0, corner)) }
}

// The areas agree with the table along its first slanting line, and both obey the diamond rule,
// which settles each number from three earlier ones.
proof fn areas_match(sides: Sides, number: fn(Int, Int) -> Int, i: Int, j: Int) {
  require is_frieze(sides, number) and 0 <= i <= j < sides
  decreases i + j
  claim area(arrow_for(sides, number, i), arrow_for(sides, number, j)) == number(i, j)

  arrow_is_exact(sides, number, i)
  arrow_is_exact(sides, number, j)
  if i == 0 or i == j { return }
  arrow_is_exact(sides, number, i - 1)
  arrow_is_exact(sides, number, j - 1)
  areas_match(sides, number, i - 1, j - 1)
  areas_match(sides, number, i, j - 1)
  areas_match(sides, number, i - 1, j)
  spec (a, b) = (arrow_for(sides, number, i - 1), arrow_for(sides, number, i))
  spec (c, d) = (arrow_for(sides, number, j - 1), arrow_for(sides, number, j))
  prove area(a, b) == 1 and area(c, d) == 1
  prove number(i - 1, j - 1) * number(i, j) == number(i, j - 1) * number(i - 1, j) + 1
  cancel(number(i - 1, j - 1), area(b, d), number(i, j))
}

proof fn arrow_is_exact(sides: Sides, number: fn(Int, Int) -> Int, corner: Int) {
  require is_frieze(sides, number) and 0 <= corner < sides
  claim arrow_for(sides, number, corner).x == number(corner, sides - 1)
  claim arrow_for(sides, number, corner).y == number(0, corner)
}

proof fn cancel(factor: Int, one: Int, other: Int) {
  require factor >= 1 and factor * one == factor * other
  claim one == other
}
