fn redness(surface: Surface, is_sunny: Bool, heat: heat.Heat) -> Int {
  paper = lit_ground(surface, Reading { is_sunny, heat }).paper
  Int(paper.red) - Int(paper.blue)
}

test "hot ground looks redder than cold ground, most of all in shade" {
  surface = each(Surface.all)
  expect redness(surface, false, 700) > redness(surface, false, 0) + 50
  expect redness(surface, true, 700) > redness(surface, true, 0)
}
