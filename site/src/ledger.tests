fn message(fate: Fate) -> Message {
  Message { provider: :harbor, to: :mail_tallow, sent_at: 0, fate }
}

test "a message that waits twice and is then delivered counts once" {
  var ledger = Ledger()
  ledger.post(message(:bounced(:circle)))
  ledger.post(message(:retrying))
  ledger.update(1, :held)
  expect (ledger.delivered, ledger.waiting, ledger.bounced, ledger.held()) == (0, 1, 1, 1)
  ledger.update(1, :delivered)
  expect (ledger.delivered, ledger.waiting, ledger.bounced, ledger.held()) == (1, 0, 1, 0)
}
