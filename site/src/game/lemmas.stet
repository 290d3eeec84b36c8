// What holds of each of two stretches of a game holds of both together.
part of game

proof fn journal_stays_true(first: Game, second: Game, third: Game) {
  require keeps_journal_true(first, second) and keeps_journal_true(second, third)
  require stays_ready(second, third)
  claim keeps_journal_true(first, third)
  claim if stays_ready(first, second) { stays_ready(first, third) }
}

proof fn noted_in_turn(first: Game, second: Game, third: Game) {
  require second.journal.starts_with(first.journal) and third.journal.starts_with(second.journal)
  claim every event: Event {
    is_noted(first, third, event)
      == (is_noted(first, second, event) or is_noted(second, third, event))
  }
}

proof fn made_in_turn(first: Game, second: Game, third: Game, steps: [Step], last: [Step]) {
  require has_made(first, second, steps) and has_made(second, third, last) and last.size <= 1
  claim has_made(first, third, steps + last)
}
