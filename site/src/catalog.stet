// The puzzles on offer. None is made by hand: catalog.txt is what survey.stet found.
import ./puzzle { Puzzle }

pub table Drawer | title: Str | about: Str {
  garden         | "Garden"   | "Three pieces, three answers"
  meadow         | "Meadow"   | "Three pieces, two answers"
  forest         | "Forest"   | "Three pieces, one answer"
  jungle         | "Jungle"   | "Four pieces, three answers at most"
}

pub const drawer_size = 6

// Each name reads the same from both ends.
pub const names: List<Text> = [
  "Eye", "Noon", "Peep", "Level", "Kayak", "Civic",
  "Eve", "Deed", "Toot", "Radar", "Madam", "Sagas",
  "Ewe", "Sees", "Rotor", "Tenet", "Minim", "Solos",
  "Wow", "Refer", "Redder", "Racecar", "Reviver", "Rotator",
]

const lines: Str = embed "catalog.txt"

pub const puzzles: List<Puzzle> = lines.lines().filter_map(line => Puzzle.from_line(line))

pub fn drawer_of(index: Int) -> Drawer { Drawer.all[index / drawer_size] }
