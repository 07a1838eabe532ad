// Every puzzle, with the moths that have been found in it.
import icons { Icon }
import ./catalog { Drawer, drawer_size }
import ./commands
import ./game
import ./grid { Cell, bounds }
import ./moth_view { Specimen }
import ./popup { Popup }
import ./progress
import ./star { Star }
import ./tile { Tile, Tint }
import ./wild { WildSearch }

pub view Cabinet(on.close) {
  fn choose(number: Int) {
    commands.open(number)
    on.close()
  }

  <Popup title="The cabinet" class="cabinet" on.close={on.close()}>
    <p class="total">
      <span>"You’ve found {progress.found_count} of {progress.answer_count} moths."</span>
      " "
      <span>"You’ve earned {progress.star_counts.sum().with_noun("star", "stars")}."</span>
    </p>
    for drawer in Drawer.all {
      first = Int(drawer) * drawer_size
      <section>
        <h3>{drawer.title} <small>{drawer.about}</small></h3>
        <Cases from={first} to={first + drawer_size} on.choose={choose(value)}/>
      </section>
    }
    <section class="stack">
      <h3>"Wild" <small>"New sets, found while you wait"</small></h3>
      <WildSearch on.found={choose(value)}/>
      <Cases from={catalog.puzzles.size} to={progress.puzzles.size} on.choose={choose(value)}/>
    </section>
  </Popup>
}

view Cases(from: Int, to: Int, on.choose: Int) {
  <div class="cases">
    for number in from..to { <Case number={number} on.click={on.choose(number)}/> }
  </div>
}

view Case(number: Int, ...button) {
  puzzle = progress.puzzles[number]
  shapes = progress.found[number].shapes
  name = progress.name_of(number)
  stars = progress.star_counts[number]
  earned = if stars > 0 { ", {stars.with_noun("star", "stars")}" } else { "" }
  <button
    class="case"
    aria-label="{name}, {shapes.size} of {puzzle.answers.size} found{earned}"
    aria-current={number == game.number}
    autofocus={number == game.number}
    ...
  >
    <span class="moths">
      for slot in 0..puzzle.answers.size {
        if shapes.get(slot) is some(shape) {
          <span class="mounted">
            <Specimen shape={shape}/>
            if progress.cards[number].has_star(shape) { <Star/> }
          </span>
        } else {
          <span class="pin">"?"</span>
        }
      }
    </span>
    <span class="label">
      <span class="name">
        {name}
        if progress.is_finished(number) { <Icon name={icons.check}/> }
      </span>
      for index, piece in puzzle.pieces key index {
        <Thumbnail cells={piece} tint={Tint.all[index]}/>
      }
    </span>
  </button>
}

view Thumbnail(cells: [Cell], tint: Tint) {
  box = bounds(cells)

  <svg
    viewBox="{F64(box.corner.x) - 0.5} {F64(box.corner.y) - 0.5} {box.width} {box.height}"
    style.width="{box.width * 4}px"
    style.height="{box.height * 4}px"
    aria-hidden="true"
  >
    <Tile cells={cells} tint={tint}/>
  </svg>
}
