// A game as the first four releases saved it, when panels could only be woven in order.
import json { Json }
import ./loom { Loom }
import ./pieces { Panel, Piece }
import ./robe { part_count }

pub data WorkshopV1 { panel: Size = 0, hints: Size = 0, loom: Loom, sewn: List<Panel> = [] }
  where panel <= sewn.size <= panel + 1

pub WorkshopV1 is Json

// Every part of every robe that it had begun.
pub fn WorkshopV1.pieces(self) -> List<Piece> {
  // The plan behind a sewn panel wasn't saved, so the word that was woven stands for it.
  var carried = @sewn[..@panel].map(sewn => Piece.carried_over(sewn, sewn.motto))
  carried.push(Piece.carried_over(copy @sewn.get(@panel), @loom.puzzle.missing()))
  carried.grow_by(part_count - 1 - @panel % part_count, Piece.bare())
  carried
}
