// The rules, with a picture of each, and the controls.
import widgets/shortcuts
import ./commands { Command, shortcut }
import ./figure { Figure }
import ./popup { Popup }

pub view Help(on.close) {
  <Popup title="How to play" on.close={on.close()}>
    <p>
      "Turn, flip and join all the pieces, without overlaps, until the whole has mirror symmetry. "
      "Each answer hatches into a moth. Turned or mirrored, it’s still the same moth."
    </p>
    <div class="examples">
      <Example sketch="aaab/a..b/ccbb/.cc.">"Holes count. Colors and seams don’t."</Example>
      <Example sketch="a.../a.../aa../bbbb">"The line can be upright, level or diagonal."</Example>
      <Example sketch="aa.bb/.a.b./..c../.ccc.">"This one fails: pieces must share edges."</Example>
    </div>
    <dl class="advice">
      <dt>"Moving"</dt>
      <dd>
        "Drag a piece. Tap the selected one to turn it, or right-click one to flip it. Tab selects too."
      </dd>
      <dt>"Mirror line"</dt>
      <dd>
        "Shows the line that best fits what you’ve joined. Shaded squares lack a twin, "
        "and dashed ones show where twins would go."
      </dd>
      <dt>"Nudge me"</dt>
      <dd>
        "Joins two pieces as they lie in a hidden answer. With four pieces, ask again for a third."
      </dd>
    </dl>
    <shortcuts.Sheet class="keys" commands={Command.all.map(shortcut)}/>
  </Popup>
}

view Example(sketch: Str, children: view()) {
  <figure><Figure sketch={sketch}/><figcaption>children()</figcaption></figure>
}
