test "a panel's strips can be told apart by color alone, or by pattern alone" (panel: u16) {
  chosen = for_panel(panel)
  expect robe.Part.all.all(part => part.width <= chosen.size)
  expect Set.of(chosen.map(weave => weave.ground)).size == chosen.size
  expect Set.of(chosen.map(weave => weave.motif)).size == chosen.size
}

test "the first strip isn't always the same color" {
  expect Set.of(List.filled_by(7, panel => for_panel(panel)[0].ground)).size >= 3
}
