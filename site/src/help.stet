// The rules, with a picture of each, and the controls.
import widgets/shortcuts
import ./commands { Command, shortcut }
import ./figure { Figure }
import ./popup { Popup }

pub view Help(on.close) {
  <Popup title="How to play" on.close={on.close()}>
    <p>
      "Turn, flip and join all the pieces, without overlaps, until the whole has mirror symmetry. "
      "Each answer hatches into a moth. Turned or mirrored, it’s still the same moth."
    </p>
    <div class="examples">
      <Example sketch="aaab/a..b/ccbb/.cc.">"Holes count. Colors and seams don’t."</Example>
      <Example sketch="a.../a.../aa../bbbb">"The line can be upright, level or diagonal."</Example>
      <Example sketch="aa.bb/.a.b./..c../.ccc.">"This one fails: pieces must share edges."</Example>
    </div>
    <dl class="advice">
      <dt>"Moving"</dt>
      <dd>
        "Drag a piece. Tap the selected one to turn it, or right-click one to flip it. Tab selects too."
      </dd>
      <dt>"Mirror line"</dt>
      <dd>
        "Shows the line that best fits what you’ve joined. Shaded squares lack a twin, "
        "and dashed ones show where twins would go."
      </dd>
      <dt>"Pin line"</dt>
      <dd>
        "Holds the line still, so that you can build toward it. Drag it to slide it, and tap it to "
        "turn it. The arrows and the Turn buttons move it too, while it’s selected."
      </dd>
      <dt>"Am I warm?"</dt>
      <dd>
        "Join some of the pieces, but not all, and it says whether your largest group is part of "
        "an answer that you haven’t found."
      </dd>
      <dt>"Nudge me"</dt>
      <dd>
        "Gives away one hidden answer a step at a time: whether its line is straight or diagonal, "
        "then one piece and the line, then more pieces. The last is always yours to place."
      </dd>
      <dt>"Start over"</dt>
      <dd>
        "Puts this puzzle’s pieces back, frees and hides the line, and begins the nudges again. "
        "Your moths and stars stay, and a forfeited star stays forfeited. Undo brings back the "
        "pieces and the pinned line."
      </dd>
      <dt>"Stars"</dt>
      <dd>
        "A moth that you find without help gets a star. A nudge forfeits the star of the answer "
        "that it’s about. Am I warm? forfeits those of all the puzzle’s hidden answers. "
        "The mirror line, pinned or free, costs nothing."
      </dd>
    </dl>
    <shortcuts.Sheet class="keys" commands={Command.all.map(shortcut)}/>
  </Popup>
}

view Example(sketch: Str, children: view()) {
  <figure><Figure sketch={sketch}/><figcaption>children()</figcaption></figure>
}
