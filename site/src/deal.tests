import ./catalog { puzzles }
import ./joins { largest_group }

test "no two pieces touch at the start" {
  for puzzle in puzzles { expect largest_group(scattered(puzzle).laid()).size == 1 }
}
