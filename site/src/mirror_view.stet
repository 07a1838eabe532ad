// The mirror line and its shading, drawn over the pieces.
import ./grid { board_size }
import ./layer { Layer }
import ./mirror { Mirror }
import ./point { Point }
import ./shading { Shading }

pub view MirrorOverlay(shading: Shading, is_pinned: Bool) {
  <div class="overlay" class.pinned={is_pinned}>
    <Layer aria-hidden="true">
      <pattern
        id="hatch"
        patternUnits="userSpaceOnUse"
        width="0.2"
        height="0.2"
        patternTransform="rotate(45)"
      >
        <rect width="0.2" height="0.2" fill="#0b1619" opacity="0.3"/>
        <rect width="0.08" height="0.2" fill="#0b1619" opacity="0.5"/>
      </pattern>
      for i, cell in shading.unpaired key i {
        <rect
          class="square unpaired"
          x={cell.x}
          y={cell.y}
          width="0.82"
          height="0.82"
          rx="0.1"
          fill="url(#hatch)"
        />
      }
      for i, cell in shading.wanted key i {
        <rect class="square wanted" x={cell.x} y={cell.y} width="0.82" height="0.82" rx="0.1"/>
      }
      <MirrorLine mirror={shading.mirror}/>
    </Layer>
  </div>
}

pub view MirrorLine(mirror: Mirror) {
  <path class="glow" d={line_path(mirror)}/>
  <path class="mirror-line" d={line_path(mirror)}/>
}

// The line runs on past the board's edges, where it's cut off.
pub fn line_path(mirror: Mirror) -> Text {
  "M{point_on(mirror, -2.0).text()}L{point_on(mirror, F64(board_size)).text()}"
}

fn point_on(mirror: Mirror, along: F64) -> Point {
  offset = F64(mirror.offset)
  match mirror.slant {
    :upright => Point { x: offset / 2.0, y: along }
    :level => Point { x: along, y: offset / 2.0 }
    :rising => Point { x: along, y: offset - along }
    :falling => Point { x: along, y: along - offset }
  }
}

expect line_path(Mirror { slant: :upright, offset: 5 }) == "M2.50,-2.00L2.50,14.00"
expect line_path(Mirror { slant: :level, offset: 5 }) == "M-2.00,2.50L14.00,2.50"
expect line_path(Mirror { slant: :rising, offset: 5 }) == "M-2.00,7.00L14.00,-9.00"
expect line_path(Mirror { slant: :falling, offset: 5 }) == "M-2.00,-7.00L14.00,9.00"
