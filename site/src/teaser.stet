import icons { Icon }
import ./figure { Figure }
import ./moth_view { Specimen }
import ./sketch { sketched }
import ./verdict { squares_of }

const joined = "aabbbb/.aaab."

// The whole game in three pictures, with just two pieces so that it spoils nothing.
pub view Teaser() {
  <div
    class="teaser"
    role="img"
    aria-label="Two pieces join into a symmetric shape, which becomes a moth"
  >
    <Figure sketch=".a..b./.a..bb/aa..b./a...b."/>
    <Icon name={icons.arrow_right}/>
    <Figure sketch={joined}/>
    <Icon name={icons.arrow_right}/>
    <Specimen shape={squares_of(sketched(joined))}/>
  </div>
}
