import ./grid { bounds }
import ./mirror_view { MirrorLine }
import ./sketch { sketched }
import ./tile { Tile, Tint }
import ./verdict { judge, squares_of }

// A small picture of some pieces. The game's own judge finds its line, so the two can't disagree.
pub view Figure(sketch: Str) {
  pieces = sketched(sketch)
  box = bounds(squares_of(pieces))

  <svg viewBox="{F64(box.width - 7) / 2.0} {F64(box.height - 6) / 2.0} 6 5" aria-hidden="true">
    for index, piece in pieces key index { <Tile cells={piece} tint={Tint.all[index]}/> }
    if judge(pieces) is :twins(mirror) { <MirrorLine mirror={mirror}/> }
  </svg>
}
