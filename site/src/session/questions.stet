// The two questions that are asked before a game is given up: going back, and starting afresh.
part of session

pub action ask_to_rewind(position: Size) {
  skip if running

  pause()
  question = "Go back to {clock.moment(recording.return_time(@game.journal[position]))}?"
  var detail =
    "Everything that was done from there on is undone, and the same traffic will come again."
  has_planned = @game.journal.any(entry => entry.event is :planned(_))
  if has_planned or not @game.plan.steps().is_empty() {
    detail += " Your plan is kept, and gets back any steps that it made after that minute."
  }

  if not await dialog.confirm(question, detail: detail, accept: "Go back") { return }
  replace_game(recording.up_to(@game, position).play())
  pause()
}

pub action ask_to_restart() {
  skip if running

  is_sure = await dialog.confirm(
    "Try again from the start?",
    detail: "Your journal and your plan will both go, and nothing can bring them back. To keep your plan, choose Look back, and go back from the journal instead.",
    accept: "Start afresh",
    is_destructive: true,
  )
  if is_sure { restart() }
}

// This looks needless, but the claims at the top of app.stet depend on it. They let `start` be
// called from here only because they can name this function, and require a yes before each call.
pub fn restart() { start(@game.scenario) }
