// Paints an answer as a moth, upright and centered on (0, 0). Its outline is exactly the answer's.
import ./grid { Cell }
import ./moth { Moth }
import ./outline { creases, outline }
import ./point { Point }

pub view MothArt(shape: [Cell]) {
  // The same moth can be on the page twice, and ids have to be unique.
  var serial = Random.below(1_000_000_000)
  live moth = Moth(shape)
  live edge = outline(shape, inset: 0.0, radius: 0.24)
  live stand_up = "rotate({@moth.angle}) translate({-@moth.middle.x} {-@moth.middle.y})"

  <g class="moth" style.--hue={@moth.coloring.hue} style.--accent={@moth.coloring.accent}>
    <clipPath id="wings-{@serial}"><path d={@edge} transform={@stand_up}/></clipPath>
    <Bands serial={@serial} moth={@moth}/>
    <g class="wings">
      <g clip-path="url(#wings-{@serial})">
        <circle r={@moth.span} fill="url(#bands-{@serial})"/>
        <path class="veins" d={creases(shape)} transform={@stand_up}/>
        <path class="margin" d={@edge} transform={@stand_up}/>
        for side in [-1, 1] { <g transform="scale({side} 1)"><Spots moth={@moth}/></g> }
      </g>
      <path class="fringe" d={@edge} transform={@stand_up}/>
    </g>
    <Body head={@moth.head} tail={@moth.tail}/>
  </g>
}

// Rings of color spread from the shoulders to the farthest tip.
view Bands(serial: Int, moth: Moth) {
  shoulders = Point { x: 0.0, y: moth.head + 0.7 }
  reach = (moth.wing.map(point => point.minus(shoulders).length()).max() else 0.0) + 0.6

  <radialGradient
    id="bands-{serial}"
    gradientUnits="userSpaceOnUse"
    cx="0"
    cy={shoulders.y}
    r={reach}
  >
    <stop offset="0.05" class="deep"/>
    <stop offset="0.36" class="main"/>
    <stop offset="0.5" class="pale"/>
    <stop offset="0.51" class="deep"/>
    <stop offset="0.55" class="deep"/>
    <stop offset="0.56" class="accent"/>
    <stop offset="0.64" class="accent"/>
    <stop offset="0.82" class="main"/>
    <stop offset="1" class="deep"/>
  </radialGradient>
}

view Spots(moth: Moth) {
  for i, point in moth.wing key i {
    <circle class="fleck" cx={point.x} cy={point.y} r="0.06"/>
  }
  for i, point in moth.eyespots() key i {
    <g transform="translate({point.text()}) scale({1.0 - 0.25 * F64(i)})">
      <circle class="iris" r="0.29"/>
      <circle class="pupil" r="0.14"/>
      <circle class="fleck" r="0.04"/>
    </g>
  }
}

view Body(head: F64, tail: F64) {
  length = tail - head

  <g class="body" transform="translate(0 {head})">
    for side in [-1, 1] {
      <g transform="scale({side} 1)">
        <path class="plume" d="M0.16,-0.25Q0.36,-0.72 0.85,-0.85"/>
        <path class="feeler" d="M0.05,0L0.16,-0.25Q0.36,-0.72 0.85,-0.85"/>
      </g>
    }
    <ellipse cy={(length + 0.5) / 2.0} rx="0.21" ry={(length - 0.5) / 2.0}/>
    <ellipse cy="0.52" rx="0.27" ry="0.35"/>
    <circle cy="0.1" r="0.17"/>
  </g>
}

// A moth by itself, as in a display case.
pub view Specimen(shape: [Cell], ...svg) {
  live moth = Moth(shape)

  side = @moth.span + 2.0
  <svg
    viewBox="{-side / 2.0} {-side / 2.0 - 0.5} {side} {side}"
    role="img"
    aria-label={@moth.name}
    ...
  >
    <MothArt shape={shape}/>
  </svg>
}
