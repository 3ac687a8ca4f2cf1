// What the stand shows of a robe: its sewn panels, and how many of those have stars.
import ./pieces { Panel }
import ./robe { part_count }
import ./workshop { Workshop }

// What's sewn on each part of a robe that has been begun.
pub fn panels_on(game: Workshop, number: Size) -> List<Panel?> {
  require number <= game.newest_robe()
  claim result.size == part_count
  claim every part, sewn in result { sewn == game.pieces[number * part_count + part].sewn }

  List.filled_by(part_count, part => game.pieces[number * part_count + part].sewn)
}

pub fn count_sewn(panels: [Panel?]) -> Size {
  claim result == panels.size - panels.count(panel => panel is none)

  panels.count(panel => panel is not none)
}

pub fn count_stars(panels: [Panel?]) -> Size {
  panels.count(panel => panel is some(sewn) and sewn.has_star())
}
