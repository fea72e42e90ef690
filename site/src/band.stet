// The staggered rows of the frill. Each place in them stands for one chord of the polygon.
import ./polygon { Chord, Corner, Sides, corner_at, letter }

// A place's chord leaves the corner `start`, and ends `span` corners further on. Each row has one
// span, so the top and bottom rows are the polygon's sides. A chord can be walked from either end,
// which is why the frill repeats upside down.
pub data Place { start: Int, span: Int } where -10 <= start <= 20 and 0 <= span <= 10

// Four chords whose places touch.
pub data Diamond { left: Chord, right: Chord, top: Chord, bottom: Chord }

// Each row is shifted by half a place from the one above, so columns are half a place wide.
pub fn Place.column(self) -> Int { 2 * @start + @span }

pub fn Place.is_inner(self, sides: Sides) -> Bool { 2 <= @span <= sides - 2 }

pub fn Place.chord(self, sides: Sides) -> Chord {
  require 1 <= @span < sides

  Chord.between(corner_at(sides, @start), corner_at(sides, @start + @span))
}

// The two places of the chord AC are named AC and CA.
pub fn Place.name(self, sides: Sides) -> Text {
  letter(corner_at(sides, @start)) + letter(corner_at(sides, @start + @span))
}

pub fn Place.of_chord(chord: Chord) -> Place {
  Place { start: chord.low, span: chord.high - chord.low }
}

// The place in the first inner row that counts the triangles at this corner.
pub fn Place.of_corner(corner: Corner) -> Place { Place { start: corner - 1, span: 2 } }

// Whether there's a diamond to the right of this place. These go more than once round the polygon,
// so they're all the diamonds that a frill has.
pub spec fn Place.begins_diamond(self, sides: Sides) -> Bool { @is_inner(sides) and @start < 20 }

// The left, right, top and bottom of the diamond that has this place on its left.
pub fn Place.around(self) -> [Place; 4] {
  require 1 <= @span <= 9 and @start < 20
  claim result[0] == self
  claim (result[1].column(), result[1].span) == (@column() + 2, @span)
  claim (result[2].column(), result[2].span) == (@column() + 1, @span - 1)
  claim (result[3].column(), result[3].span) == (@column() + 1, @span + 1)

  [
    self,
    Place { start: @start + 1, span: @span },
    Place { start: @start + 1, span: @span - 1 },
    Place { start: @start, span: @span + 1 },
  ]
}

pub fn Place.diamond(self, sides: Sides) -> Diamond {
  require @is_inner(sides) and @start < 20
  claim result.left == @around()[0].chord(sides) and result.right == @around()[1].chord(sides)
  claim result.top == @around()[2].chord(sides) and result.bottom == @around()[3].chord(sides)

  [left, right, top, bottom] = @around()
  Diamond {
    left: left.chord(sides),
    right: right.chord(sides),
    top: top.chord(sides),
    bottom: bottom.chord(sides),
  }
}

// The left places of the diamonds that are to the left of this place, above it, below it and to its
// right. Next to a border, one of those is missing.
pub fn Place.diamonds_touching(self, sides: Sides) -> List<Place> {
  require @is_inner(sides) and @start > -10

  lefts = [
    Place { start: @start - 1, span: @span },
    Place { start: @start, span: @span - 1 },
    Place { start: @start - 1, span: @span + 1 },
    self,
  ]
  lefts.filter(place => place.is_inner(sides))
}

pub fn Diamond.chords(self) -> [Chord; 4] { [@left, @right, @top, @bottom] }

pub spec fn Diamond.upside_down(self) -> Diamond { Diamond { ..self, top: @bottom, bottom: @top } }

// A diamond's left chord settles the other three, apart from which way up they are.
pub proof fn diamonds_repeat(sides: Sides, place: Place) {
  require place.begins_diamond(sides)

  spec diamond = place.diamond(sides)
  spec first = Place.of_chord(diamond.left)
  claim diamond.left.is_diagonal(sides) and first.begins_diamond(sides)
  claim first.diamond(sides) == diamond or first.diamond(sides) == diamond.upside_down()
}

// The band shows one whole repeat of the frill, from the first corner's count to the last one's.
pub fn last_column(sides: Sides) -> Int { 2 * sides - 2 }

// The band's places, row by row, with its borders.
pub fn places(sides: Sides) -> List<Place> {
  var found = List<Place>()
  for span in 1..sides {
    for column in span % 2..=last_column(sides) by 2 {
      found.push(Place { start: (column - span) / 2, span })
    }
  }

  found
}
