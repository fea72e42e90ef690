// A slow, plain account of frills, which shares no arithmetic with the program. It lists every way
// to slice a polygon, counts the triangles at each corner, and fills in the rows from those counts.
import ./polygon { Chord, Sides }

pub data Slicing { sides: Sides, triangles: List<[Int; 3]> }

pub fn all_slicings(sides: Sides) -> List<Slicing> {
  slice(0, sides - 1).map(triangles => Slicing { sides, triangles })
}

// Every way to slice the corners from `first` to `last` into triangles.
fn slice(first: Int, last: Int) -> List<List<[Int; 3]>> {
  if last - first < 2 { return [[]] }
  var ways = List<List<[Int; 3]>>()
  for apex in first + 1..last {
    for left in slice(first, apex) {
      for right in slice(apex, last) {
        var triangles = left + right
        triangles.push([first, apex, last])
        ways.push(triangles)
      }
    }
  }

  ways
}

pub fn Slicing.count_at(self, corner: Int) -> Int { @triangles.count(three => three.has(corner)) }

pub fn Slicing.has_edge(self, chord: Chord) -> Bool {
  @triangles.any(three => three.has(chord.low) and three.has(chord.high))
}

// Along a slanting line of the frill, each number is a corner's count times the number before it,
// less the one before that.
pub fn Slicing.number(self, chord: Chord) -> Int {
  var before = 0, number = 1
  for corner in chord.low + 1..chord.high {
    (before, number) = (number, @count_at(corner) * number - before)
  }

  number
}
