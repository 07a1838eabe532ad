// The puzzle that's open, and everything that the player can do to it.
import ./catalog
import ./deal

pub var number = 0
pub live puzzle = catalog.puzzles[@number]
pub var layout = deal.scattered(catalog.puzzles[0])
