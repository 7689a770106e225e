// Why walks that make the same moves end on the same square.
part of walk

// Walks from one square are on the same squares for as long as they make the same moves.
pub proof fn same_moves_keep_together(a: Walk, b: Walk, count: Size) {
  require a.origin == b.origin and count <= a.visits.size and count <= b.visits.size
  require every i in 0..count { a.visits[i].move == b.visits[i].move }

  claim if count > 0 { a.visits[count - 1].spot == b.visits[count - 1].spot }

  if count > 0 { same_moves_keep_together(a, b, count - 1) }
}

pub proof fn same_moves_end_alike(a: Walk, b: Walk) {
  require a.origin == b.origin

  claim if a.moves() == b.moves() { a.spot() == b.spot() }

  if a.moves() == b.moves() { same_moves_keep_together(a, b, a.visits.size) }
}
