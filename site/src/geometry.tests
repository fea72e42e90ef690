test "a diamond's outline goes round its left, top, right and bottom" {
  expected = [on_slug(7, 3, 3), on_slug(7, 4, 2), on_slug(7, 5, 3), on_slug(7, 4, 4)]
  expect diamond_outline(7, Place { start: 0, span: 3 }) == outline(expected)
}
