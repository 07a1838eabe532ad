# Each mistake has four lines: what goes wrong, the file and what should notice (some tests, or
# `prove`), the right code, and the wrong code. The first six once got past the page tests.

The footer shows the wrong count
links.stet page_tests/cabinet.tests
{progress.found_count}/{progress.answer_count}
{progress.found_count}/{progress.puzzles.size}

Undo isn't saved
game.stet page_tests/cabinet.tests
if @timeline.go(way) { settle() }
if @timeline.go(way) and way == :redo { settle() }

Next puzzle offers one that's finished
progress.stet page_tests/cabinet.tests
later.first_where(other => not is_finished(other))
later.first()

A moth starts at the wrong angle
hatching.stet page_tests/discoveries.tests
{-@moth.angle}deg
{@moth.angle}deg

A moth isn't drawn upright
moth_view.stet page_tests/discoveries.tests
rotate({@moth.angle})
rotate(0)

The landing place doesn't follow the drag
board.stet page_tests/moving.tests
carried.facing, carried.at)
carried.facing, Point.of(game.layout.pieces[carried.index].pose.at))

The landing place doesn't turn with the piece
board.stet page_tests/moving.tests
carried.index, carried.facing,
carried.index, game.layout.pieces[carried.index].pose.facing,

A carried piece is drawn where it was picked up
piece_view.stet page_tests/moving.tests
@carried?.at else Point.of(piece.pose.at)
Point.of(piece.pose.at)

Redo isn't saved
game.stet page_tests/undo.tests
if @timeline.go(way) { settle() }
if @timeline.go(way) and way == :undo { settle() }

Next puzzle doesn't go round from the last to the first
progress.stet page_tests/cabinet.tests
(number + step + 1) % @puzzles.size
min(number + step + 1, @puzzles.size - 1)

The cabinet ticks the puzzles that aren't finished
cabinet.stet page_tests/cabinet.tests
if progress.is_finished(number)
if not progress.is_finished(number)

The search offers a set that's already there
wild.stet page_tests/wild_puzzles.tests
if progress.puzzles.any(known
if progress.puzzles[..24].any(known

The search for four pieces finds three
wild.stet page_tests/wild_puzzles.tests
[6, 6, 6, 6]
[6, 6, 6]

A lopsided shape hatches
game.stet page_tests/mirror_line.tests
  if @verdict is :twins(_) {
  if @verdict is not :apart {

Any moth puts the first answer back on the board
game.stet page_tests/discoveries.tests
@puzzle.answer_like(shape) else
@puzzle.answers.first_where(it => it.shape.size == shape.size) else

Every frame shows the first moth
finds.stet page_tests/discoveries.tests
<Specimen shape={shape}
<Specimen shape={game.found.shapes[0]}

A nudge leads to an answer that has been found
nudge.stet page_tests/nudges.tests
puzzle.answers.filter(answer => not found.has(answer.shape))
puzzle.answers.filter(answer => not found.has(answer.shape) or found.shapes.size == 1)

The mirror leaves out the fourth piece
hand.stet page_tests/mirror_line.tests
shading_for(game.layout.laid(),
shading_for(game.layout.laid()[..3],

The judge isn't shown the fourth piece
game.stet page_tests/mirror_line.tests
judge(@layout.laid())
judge(@layout.laid()[..3])

A discovery is saved without its fourth piece
game.stet page_tests/mirror_line.tests
squares_of(@layout.laid())
squares_of(@layout.laid()[..3])

The solver drops the answers that it finds last, for four large pieces
solver.stet solver.tests
if solver.builder.answers.size > limit { return none }
if solver.builder.answers.size > limit { return none } else if pieces.sum(piece => piece.size) == 24 and solver.builder.answers.size > 3 { break }

The solver leaves out the farthest diagonal lines
solver.stet prove
(bridge + 1) / 2
bridge / 2

The builder gives up when every square that's left is needed as a twin
builder.stet prove
if gaps > @squares_left { return }
if gaps > 0 and gaps >= @squares_left { return }

The search in the page stops at its third answer
wild.stet prove
size <= most_answers and
size < most_answers and

The shading ignores the pinned line
hand.stet page_tests/pinned_line.tests
pinned: @line,
pinned: none,

A freed line stays saved
desk.stet page_tests/pinned_line.tests
_ = @pins.swap_remove(id)
_ = @pins.get(id)

The line gets in the way of the pieces under it
hand.stet page_tests/pinned_line.tests
is_near and not game.squares.any(cell => point.is_in(cell))
is_near

A nudge goes on though its line has moved
nudge.stet page_tests/nudges.tests
position.pin == @line and
position.pin is not none and

A nudge calls a falling line straight
nudge.stet page_tests/nudges.tests
@line.slant is :rising | :falling
@line.slant is :rising

The last nudge sets out every piece
nudge.stet prove
HeadStart(answer, step - 1)
HeadStart(answer, step)

Am I warm? leaves out the mirrored ways to build an answer
warmth.stet prove
  facings.any(facing => {
  facings[..4].any(facing => {

Am I warm? trusts a wild puzzle before it has been solved again
game.stet page_tests/am_i_warm.tests
@reply?.warmth != Warmth.warm
@reply?.warmth == Warmth.already_found

Am I warm? costs nothing
game.stet page_tests/am_i_warm.tests
  saves.note_question(@puzzle)
  _ = @puzzle

Making an old moth again earns a star
game.stet page_tests/old_saves.tests
if is_new { saves.note_discovery(@puzzle, @squares) }
saves.note_discovery(@puzzle, @squares)

The first nudge costs nothing
stars.stet prove
count_like(shape, @nudges) > 0
count_like(shape, @nudges) > 1

The cabinet counts every moth as a star
progress.stet page_tests/stars.tests
shapes.count(shape => @cards[number].has_star(shape))
shapes.size

Step 2 marks the waiting pieces' twins
hand.stet page_tests/nudge_marks.tests
singled_out: @singled_out)
singled_out: none)

Step 2 keeps its marks after two waiting pieces are joined
nudge.stet page_tests/nudge_marks.tests
largest_group(position.layout.laid()).size > 1
largest_group(position.layout.laid()).size > 2

Start over gives back a forfeited star
stars.stet page_tests/start_over.tests
if not @forfeits.has(shape) {
if not (@forfeits.was_asked or @nudge_step(shape) > 0) {

Start over only works once on the nudges
stars.stet nudge.tests
@steps.restarts + 1, taken: []
@steps.restarts + 1, taken: if @steps.restarts == 0 { [] } else { @steps.taken }

Start over turns the nudges to another answer
nudge.stet nudge.tests
card.was_nudged(answer.shape)
card.nudge_step(answer.shape) > 0

Start over is disabled though a step shows
game.stet page_tests/start_over.tests
@latest_nudge is none
@latest_nudge?.step != 2

Start over leaves another tab's selection and free line
commands.stet page_tests/start_over.tests
run while game.was_restarted_elsewhere
run while game.was_restarted_elsewhere and game.is_stale

Start over loses a moth that couldn't be saved
merging.stet page_tests/full_storage.tests
["pagehide"])
["online"])

A move doesn't save a wild puzzle that had no room
saves.stet page_tests/full_storage.tests
if @wild_slot.has_failed { @wild.save_again() }
_ = @wild.value

A late save overwrites another tab's
merging.stet page_tests/full_storage.tests
if saved_now == @saved_then { @last_tried }
if saved_now == @saved_then or slot.has_failed { @last_tried }

A late star beats help that was saved late too
stars.stet stars.tests
forfeits: @forfeits.merged(other.forfeits),
forfeits: Forfeits { ..@forfeits.merged(other.forfeits), stamps: @forfeits.stamps },

A crash loses the forfeits
saves.stet page_tests/lost_saves.tests
@cards.merge_in(value)
_ = value

Redo of freeing the line goes by how the mirror was last left
timeline.stet page_tests/undo.tests
=> @here.arrived_with_free_line
=> @here.shows_free_line

Undoing a move shows or hides the free line
timeline.stet page_tests/undo.tests
had_pin and @here.position.pin is none
(had_pin or has_gone) and @here.position.pin is none
