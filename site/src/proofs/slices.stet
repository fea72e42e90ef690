// The lemmas behind the claims in slices.stet.
part of slices

// The chord from a corner to a position further round.
spec fn spoke(sides: Sides, corner: Corner, far: Int) -> Chord {
  require corner < sides and corner < far < corner + sides

  Chord.between(corner, corner_at(sides, far))
}

// The position that a diagonal leads to from one of its ends.
spec fn far_end(sides: Sides, chord: Chord, corner: Corner) -> Int {
  require chord.is_diagonal(sides) and chord.touches(corner)
  claim corner + 2 <= result < corner + sides - 1 and spoke(sides, corner, result) == chord

  if chord.low == corner { chord.high } else { chord.low + sides }
}

// Counting a list's diagonals at a corner is the same as walking round and looking for each.
proof fn count_round(chords: [Chord], sides: Sides, corner: Corner) {
  require corner < sides and chords.all_distinct(chord => chord)
  require every chord in chords { chord.is_diagonal(sides) }
  decreases chords.size
  claim chords.count(chord => chord.touches(corner))
    == range_list(corner + 2, corner + sides - 1).count(far => leads_to(chords, sides, corner, far))

  spec round = range_list(corner + 2, corner + sides - 1)
  if chords.size == 0 { return }
  spec (rest, last) = (chords[..chords.size - 1], chords[chords.size - 1])
  count_round(rest, sides, corner)
  if last.touches(corner) {
    spec end = far_end(sides, last, corner)
    count_differs_at(
      round,
      end - corner - 2,
      far => leads_to(chords, sides, corner, far),
      far => leads_to(rest, sides, corner, far),
    )
  } else {
    count_same(
      round,
      far => leads_to(chords, sides, corner, far),
      far => leads_to(rest, sides, corner, far),
    )
  }
}

spec fn leads_to(chords: [Chord], sides: Sides, corner: Corner, far: Int) -> Bool {
  corner < sides and corner < far < corner + sides and chords.has(spoke(sides, corner, far))
}

proof fn count_cuts_round(board: Board, corner: Corner) {
  require corner < board.sides
  claim 1 + board.numbers.count((chord, number) => number == 1 and chord.touches(corner))
    == range_list(corner + 2, corner + board.sides).count(far => joins(board, corner, far))

  spec last = corner + board.sides - 1
  spec cuts = board.numbers.entry_list().filter(entry => entry.value == 1).map(entry => entry.key)
  prove every chord: Chord { cuts.has(chord) == board.is_cut(chord) }
  count_round(cuts, board.sides, corner)
  count_same(
    range_list(corner + 2, last),
    far => leads_to(cuts, board.sides, corner, far),
    far => joins(board, corner, far),
  )
}

proof fn board_joins_are_right(board: Board, frill: Frill, from: Int, to: Int) {
  require board.fits(frill) and frill.is_arc(from, to)
  claim if joins(board, from, to) { frill.joins(from, to) }

  across_is_number(frill, from, to)
}

proof fn closed_corner_is_right(board: Board, frill: Frill, corner: Corner) {
  require board.fits(frill) and corner < board.sides and is_closed(board, corner)
  claim pieces_at(board, corner) == frill.number(Place.of_corner(corner).chord(board.sides))

  walk_round(board, frill, corner, corner + 1, corner + 2)
}

// Each triangle at a closed corner adds 1 to the number that's measured from its neighbor.
proof fn walk_round(board: Board, frill: Frill, corner: Corner, near: Int, far: Int) {
  require board.fits(frill) and corner < board.sides and is_closed(board, corner)
  require corner < near < far <= corner + board.sides and joins(board, corner, near)
  require every between in near + 1..far { not joins(board, corner, between) }
  require frill.across(corner + 1, near)
    == range_list(corner + 2, far).count(it => joins(board, corner, it))
  decreases corner + board.sides - far
  claim frill.across(corner + 1, corner + board.sides - 1) == pieces_at(board, corner)

  prove joins(board, corner, corner + board.sides - 1)

  if far == corner + board.sides { return }
  if joins(board, corner, far) {
    prove bound_a_piece(board, corner, near, far)
    board_joins_are_right(board, frill, corner, near)
    board_joins_are_right(board, frill, corner, far)
    board_joins_are_right(board, frill, near, far)
    across_is_positive(frill, corner, corner + 1)
    ptolemy_round(frill, corner, corner + 1, near, far)
    walk_round(board, frill, corner, far, far + 1)
  } else {
    walk_round(board, frill, corner, near, far + 1)
  }
}

// A corner with one piece is closed by the very chord that holds its count.
proof fn count_of_one_is_written(board: Board, chord: Chord) {
  require chord.is_diagonal(board.sides) and known(board, chord) == 1
  claim board.is_cut(chord)

  if board.number(chord) is none and chord.skipped_corner(board.sides) is some(corner) {
    spec last = corner + board.sides - 1
    range_list_join(corner + 2, last, last + 1)
    prove joins(board, corner, last) and joins(board, corner, corner + 1)
    count_range(range_list(corner + 2, last), far => joins(board, corner, far))
    prove every far in corner + 2..last { not joins(board, corner, far) } by {
      prove range_list(corner + 2, last)[far - corner - 2] == far
    }

    prove bound_a_piece(board, corner, corner + 1, last)
  }
}

proof fn pieces_never_exceed_count(board: Board, frill: Frill, corner: Corner) {
  require board.fits(frill) and corner < board.sides

  spec count = frill.number(Place.of_corner(corner).chord(board.sides))
  claim pieces_at(board, corner) <= count
  claim if is_closed(board, corner) { pieces_at(board, corner) == count }

  spec round = range_list(corner + 2, corner + board.sides)
  first_row_counts_triangles(frill, corner)
  if is_closed(board, corner) { closed_corner_is_right(board, frill, corner) }

  count_fewer(round, far => joins(board, corner, far), far => frill.joins(corner, far))
}

proof fn missing_cut_leaves_room(board: Board, frill: Frill, chord: Chord, corner: Corner) {
  require board.fits(frill) and chord.is_diagonal(board.sides) and chord.touches(corner)
  require frill.number(chord) == 1 and not board.is_cut(chord)
  claim tally(board, corner) is :unknown | :short

  spec round = range_list(corner + 2, corner + board.sides)
  spec end = far_end(board.sides, chord, corner)
  first_row_counts_triangles(frill, corner)

  across_is_number(frill, corner, end)
  prove round[end - corner - 2] == end
    and frill.joins(corner, end)
    and not joins(board, corner, end)
  count_fewer(round, far => joins(board, corner, far), far => frill.joins(corner, far))
}

// A corner's cuts are all either on the board or among its threads, so any other thread is extra.
proof fn spare_thread_is_one_too_many(board: Board, frill: Frill, corner: Corner, chord: Chord) {
  require board.allows(frill) and threads(board).has(chord) and chord.touches(corner)
  require frill.number(chord) != 1
  claim frill.number(Place.of_corner(corner).chord(board.sides))
    < pieces_at(board, corner) + threads(board).count(it => it.touches(corner))

  spec (sides, open) = (board.sides, threads(board))
  spec round = range_list(corner + 2, corner + sides)
  spec end = far_end(sides, chord, corner)
  first_row_counts_triangles(frill, corner)
  count_round(open, sides, corner)
  range_list_join(corner + 2, corner + sides - 1, corner + sides)
  prove not leads_to(open, sides, corner, corner + sides - 1)
  prove every far in round {
    if frill.joins(corner, far) {
      joins(board, corner, far) or leads_to(open, sides, corner, far)
    }
  } by {
    across_is_number(frill, corner, far)
    if not joins(board, corner, far) {
      right_cut_keeps_its_thread(board, frill, spoke(sides, corner, far))
    }
  }

  across_is_number(frill, corner, end)
  prove round[end - corner - 2] == end
    and leads_to(open, sides, corner, end)
    and not frill.joins(corner, end)
  count_fewer(
    round,
    far => frill.joins(corner, far),
    far => joins(board, corner, far) or leads_to(open, sides, corner, far),
  )
  count_either(round, far => joins(board, corner, far), far => leads_to(open, sides, corner, far))
}

proof fn count_fewer(items: [Int], few: fn(Int) -> Bool, many: fn(Int) -> Bool) {
  require every item in items {
    if few(item) { many(item) }
  }

  claim items.count(few) <= items.count(many)
  claim if any item in items { many(item) and not few(item) } {
    items.count(few) < items.count(many)
  }
}

proof fn count_either(items: [Int], one: fn(Int) -> Bool, other: fn(Int) -> Bool) {
  claim items.count(item => one(item) or other(item)) <= items.count(one) + items.count(other)
}
