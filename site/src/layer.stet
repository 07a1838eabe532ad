import ./grid { board_size }

// A drawing that covers the board, and is measured in its squares.
pub view Layer(children: view(), ...svg) {
  <svg class="layer" viewBox="-0.5 -0.5 {board_size} {board_size}" ...>children()</svg>
}
