import random
import ./model { all_slicings }
import ./polygon { diagonals }

test "the model knows as many slicings as Catalan did" {
  expect [5, 6, 7, 8, 9, 10].map(sides => all_slicings(sides).size) == [5, 14, 42, 132, 429, 1430]
}

test "a frill's ones slice the polygon, and its first inner row counts the triangles" {
  sides: Sides = each(5, 6, 7, 8, 9, 10)
  slicings = all_slicings(sides)
  for seed in 0..30 {
    var rng = random.new(seed)
    frill = Frill.grow(sides, edit rng)
    cuts = diagonals(sides).filter(chord => frill.number(chord) == 1)
    expect cuts.size == sides - 3

    slicing = slicings.first_where(it => cuts.all(cut => it.has_edge(cut))) else panic("no slicing")
    for corner in 0..sides {
      expect frill.number(Place.of_corner(corner).chord(sides)) == slicing.count_at(corner)
    }

    for chord in diagonals(sides) { expect frill.number(chord) == slicing.number(chord) }
  }
}

test "every slicing of a hexagon can be grown" {
  var grown = Set<List<Int>>()
  for seed in 0..300 {
    var rng = random.new(seed)
    frill = Frill.grow(6, edit rng)
    grown.add(diagonals(6).map(chord => frill.number(chord)))
  }

  expect grown.size == 14
}
