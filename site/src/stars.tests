import ./catalog { puzzles }

const moths = puzzles[0].answers.map(answer => answer.shape)

type Three = Int where 0 <= it < 3
type Play = find(Three) | nudge(Three) | ask | start_over | hear_from(Three)

test "however three tabs hear of each other, they end with the stars that one tab would have" (
  plays: List<(Three, Play)>,
) {
  var cards = List.filled(3, Scorecard())
  var was_helped = [false; 3], has_star = [false; 3]
  for second, (tab, play) in plays {
    now = Moment.from_seconds(second)
    match play {
      :find(which) => {
        cards[tab].note_discovery(moths[which], now)
        if not was_helped[which] { has_star[which] = true }
      }
      :nudge(which) => {
        cards[tab].note_nudge(moths[which], cards[tab].nudge_step(moths[which]) + 1, now)
        was_helped[which] = true
      }
      :ask => {
        cards[tab].note_question(now)
        was_helped.fill(true)
      }
      :start_over => cards[tab].start_over()
      :hear_from(other) => cards[tab] = cards[other].merged(cards[tab])
    }
  }

  saved = cards[0].merged(cards[1]).merged(cards[2])
  for which, moth in moths {
    expect saved.has_star(moth) == has_star[which]
    expect (saved.forfeits.was_asked or saved.was_nudged(moth)) == was_helped[which]
  }

  // No tab has anything more to save.
  for card in cards { expect saved.merged(card) == saved }
}

test "a star stays though the clock is set back before later help" {
  var card = Scorecard()
  card.note_discovery(moths[0], Moment.from_seconds(100))
  saved = copy card
  card.note_question(Moment.from_seconds(50))
  expect saved.merged(card).has_star(moths[0]) and card.merged(saved).has_star(moths[0])
}

test "merged cards are at the furthest step since the latest start over" {
  var one = Scorecard(), other = Scorecard()
  for step in 1..=3 { one.note_nudge(moths[0], step, Moment.epoch()) }

  other.note_nudge(moths[0], 1, Moment.epoch())
  expect other.merged(one).nudge_step(moths[0]) == 3
  other.start_over()
  expect one.merged(other).nudge_step(moths[0]) == 0
  one.start_over()
  for step in 1..=2 { one.note_nudge(moths[0], step, Moment.epoch()) }

  expect other.merged(one).nudge_step(moths[0]) == 2
  other.start_over()
  expect one.merged(other).nudge_step(moths[0]) == 0
}
