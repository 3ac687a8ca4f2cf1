test "a panel's strips can be told apart by color alone, or by pattern alone" (
  panel: u16,
  weaving: u8,
) {
  chosen = for_panel(panel, weaving)
  expect robe.Part.all.all(part => part.width <= chosen.size)
  expect Set.of(chosen.map(weave => weave.ground)).size == chosen.size
  expect Set.of(chosen.map(weave => weave.motif)).size == chosen.size
}

test "the first strip isn't always the same color" {
  expect Set.of(List.filled_by(7, panel => for_panel(panel)[0].ground)).size >= 3
}

test "the first strip's color varies from one weaving of a part to the next" {
  panel = each(0..7)
  expect Set.of(List.filled_by(7, weaving => for_panel(panel, weaving)[0].ground)).size >= 3
}
