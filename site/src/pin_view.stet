// What the pinned line is held by. mirror_view.stet draws the line itself.
import ./hand
import ./layer { Layer }
import ./mirror_view { line_path }
import ./pin { Pin, heads, in_words, offsets_on_board }

pub view PinHandle(line: Pin) {
  (low, high) = offsets_on_board(line.slant)

  // This lies under the pieces, so the pointer only shows a hand where a press would take the line.
  <div class="reach"><Layer aria-hidden="true"><path d={line_path(line)}/></Layer></div>
  <div class="heads" class.selected={hand.is_line_selected}>
    <Layer>
      <g
        id="pinned-line"
        role="slider"
        tabindex="0"
        aria-label="Pinned line"
        aria-valuemin={low}
        aria-valuemax={high}
        aria-valuenow={line.offset}
        aria-valuetext={in_words(line)}
        on.focus={hand.select(:line)}
      >
        for end, head in heads(line) key end {
          <circle class="head" cx={head.x} cy={head.y} r="0.22"/>
          // A piece under this mustn't get the focus from a press that takes the line.
          <circle class="target" cx={head.x} cy={head.y} r={hand.head_reach}/>
        }
      </g>
    </Layer>
  </div>
}
