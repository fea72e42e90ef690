import ./band { places }
import ./model { all_slicings }
import ./polygon { diagonals }

test "the largest number is the largest in any of the model's frills" {
  sides: Sides = each(5, 6, 7, 8, 9, 10)
  numbers = all_slicings(sides).flat_map(it => diagonals(sides).map(chord => it.number(chord)))
  expect numbers.max() == largest_number(sides)
}

test "after a pause, a second digit joins the first only if the frill could hold the number" {
  expect join_digits(1, 3, 8, false) == 13
  expect join_digits(1, 4, 8, false) is none
  expect join_digits(2, 0, 9, false) == 20
  expect join_digits(1, 0, 7, false) is none
}

test "the arrows never leave the band's inner rows" (sides: Sides, directions: List<Direction>) {
  var place = Place.of_corner(0)
  for direction in directions {
    place = moved(place, direction, sides)
    expect place.is_inner(sides) and places(sides).has(place)
  }
}
