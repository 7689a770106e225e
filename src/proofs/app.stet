// Why a slip in the map can't lose her walk.
part of app

// Walks from one square are on the same squares for as long as they make the same moves.
proof fn same_moves_keep_together(a: Walk, b: Walk, count: Size) {
  require a.origin == b.origin and count <= a.visits.size and count <= b.visits.size
  require every i in 0..count { a.visits[i].move == b.visits[i].move }

  claim if count > 0 { a.visits[count - 1].spot == b.visits[count - 1].spot }

  if count > 0 { same_moves_keep_together(a, b, count - 1) }
}

proof fn same_moves_end_alike(a: Walk, b: Walk) {
  require a.origin == b.origin

  claim if a.moves() == b.moves() { a.spot() == b.spot() }

  if a.moves() == b.moves() { same_moves_keep_together(a, b, a.visits.size) }
}

// However she spoils the map, she has her whole walk once she has put it back and read it again.
pub fn mending_restores_the_walk(take app: App, spoiled: Sketch, mended: Sketch) -> Bool {
  proved require identical(mended.block, app.walk.world.block)

  claim result

  moves = app.walk.moves()
  spec before = app.walk
  spec whole = moves + app.cut_off
  app.reload(spoiled)
  app.reload(mended)
  prove app.walk.moves() + app.cut_off == whole
  spec shared = min(before.visits.size, app.walk.visits.size)
  prove every i in 0..shared {
    before.visits[i].move == whole[i] and app.walk.visits[i].move == whole[i]
  }

  proof same_moves_keep_together(before, app.walk, shared)
  prove app.walk.visits.size >= before.visits.size
  prove app.walk.visits.size <= before.visits.size
  app.walk.moves() == moves
}
