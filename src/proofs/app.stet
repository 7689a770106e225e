// Why a slip in the map can't lose her walk.
part of app

// However she spoils the map, she has her whole walk once she has put it back and read it again.
pub fn mending_restores_the_walk(take app: App, spoiled: Sketch, mended: Sketch) -> Bool {
  require mended.block == app.walk.world.block

  claim result

  moves = app.walk.moves()
  app.reload(spoiled)
  app.reload(mended)
  app.walk.moves() == moves
}
