// How a piece looks.
import ./grid { Cell }
import ./outline { creases, outline }

pub table Tint | title: Str {
  coral        | "Coral"
  gold         | "Gold"
  mint         | "Mint"
  lilac        | "Lilac"
}

pub view Tile(cells: [Cell], tint: Tint) {
  <path class="face tint-{tint.name}" d={outline(cells)}/>
  <path class="creases" d={creases(cells)}/>
}
