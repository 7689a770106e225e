// Why a slip in the map can't lose her walk.
part of app

// However she spoils the map, she has her whole walk once she has put it back and read it again.
pub fn mending_restores_the_walk(take app: App, spoiled: Sketch, mended: Sketch) -> Bool {
  proved require identical(mended.block, app.now.walk.world.block)

  claim result

  moves = app.now.walk.moves()
  spec before = app.now.walk
  spec whole = moves + app.now.cut_off
  app.reload(spoiled)
  app.reload(mended)
  prove app.now.walk.moves() + app.now.cut_off == whole
  spec shared = min(before.visits.size, app.now.walk.visits.size)
  prove every i in 0..shared {
    before.visits[i].move == whole[i] and app.now.walk.visits[i].move == whole[i]
  }

  proof same_moves_keep_together(before, app.now.walk, shared)
  prove app.now.walk.visits.size >= before.visits.size
  prove app.now.walk.visits.size <= before.visits.size
  app.now.walk.moves() == moves
}
