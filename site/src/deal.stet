// The layouts that the page makes for the player.
import ./grid { Cell }
import ./layout { Layout }
import ./pose { unmoved }
import ./puzzle { Puzzle }

const three_spots = [Cell { x: 3, y: 4 }, Cell { x: 10, y: 4 }, Cell { x: 7, y: 10 }]

const four_spots = [
  Cell { x: 3, y: 3 },
  Cell { x: 10, y: 3 },
  Cell { x: 3, y: 10 },
  Cell { x: 10, y: 10 },
]

pub fn scattered(puzzle: Puzzle) -> Layout {
  spots = if puzzle.pieces.size == 3 { three_spots[..] } else { four_spots[..] }
  Layout(puzzle.pieces, spots.map(spot => unmoved.moved(spot)))
}
