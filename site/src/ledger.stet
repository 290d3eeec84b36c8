// Every message that has been sent, and what became of it.
import ./cast { Name, Provider }

// Why a trip didn't get through.
pub table Fault | label: Str {
  no_answer     | "no server answered"
  no_such_name  | "no such name"
  circle        | "went in a circle"
  switched_off  | "was on the old server when it was switched off"
}

// A message that's `retrying` is still with its sender, and one that's `held` is on the old server.
pub type Fate = retrying | held | delivered | bounced(Fault)

pub table Status | label: Str {
  delivered      | "Delivered"
  waiting        | "Waiting"
  bounced        | "Bounced"
}

pub table status_of(fate: Fate) -> Status {
  :delivered         => :delivered
  :retrying or :held => :waiting
  :bounced(_)        => :bounced
}

pub data Message { provider: Provider, to: Name, sent_at: Int, fate: Fate }

// A message's id is its position.
pub type Ledger {
  pub readonly messages: List<Message> = [],
  pub readonly delivered: Int = 0,
  pub readonly waiting: Int = 0,
  pub readonly bounced: Int = 0,
}
  // Every message is counted once, and under the right heading.
  claim @delivered + @waiting + @bounced == @messages.size
  claim @delivered == @messages.count(message => message.fate == :delivered)
  claim @waiting == @messages.count(message => message.fate is :retrying | :held)
  claim @bounced == @messages.count(message => message.fate is :bounced(_))
  claim every method { keeps_history(old self, self) }

// No message is ever dropped, and one that was delivered or bounced stays that way.
pub spec fn keeps_history(before: Ledger, after: Ledger) -> Bool {
  after.messages.size >= before.messages.size and every id in 0..before.messages.size {
    (was, now) = (before.messages[id], after.messages[id])
    now == Message { ..was, fate: now.fate } and (was.fate is :retrying | :held or now == was)
  }
}

pub fn Ledger.new() -> Ledger { Ledger {} }

pub fn Ledger.post(edit self, message: Message) {
  claim @messages == old @messages + [message]

  @messages.push(message)
  match status_of(message.fate) {
    :delivered => @delivered += 1
    :waiting => @waiting += 1
    :bounced => @bounced += 1
  }
}

// Records what has become of a message that was waiting.
pub fn Ledger.update(edit self, id: Size, fate: Fate) {
  require id < @messages.size and status_of(@messages[id].fate) == :waiting
  claim @messages.size == old @messages.size and @messages[id].fate == fate
  claim every other in 0..@messages.size { other == id or @messages[other] == old @messages[other] }

  @messages[id].fate = fate
  @waiting -= 1
  match status_of(fate) {
    :delivered => @delivered += 1
    :waiting => @waiting += 1
    :bounced => @bounced += 1
  }
}

pub fn Ledger.waiting_ids(self) -> List<Size> {
  claim every id in 0..@messages.size {
    result.has(id) == (@messages[id].fate is :retrying | :held)
  }

  claim every id in result { id < @messages.size }

  var ids = List<Size>()
  if @waiting == 0 { return ids }
  for id, message in @messages {
    if status_of(message.fate) == :waiting { ids.push(id) }
  }

  ids
}

// How many messages are on the old server.
pub fn Ledger.held(self) -> Int { @messages.count(message => message.fate == :held) }

// How many messages have bounced because they were on the old server when its plug was pulled.
pub fn Ledger.bounced_by_plug(self) -> Int {
  @messages.count(message => message.fate == :bounced(:switched_off))
}

// What was on the old server has bounced, and the rest is as it was.
pub spec fn bounces_held(before: Ledger, after: Ledger) -> Bool {
  after.messages.size == before.messages.size and every id in 0..before.messages.size {
    was = before.messages[id].fate
    after.messages[id].fate == if was == :held { :bounced(:switched_off) } else { was }
  }
}

pub fn Ledger.bounce_held(edit self) {
  claim bounces_held(old self, self)

  for id in 0..@messages.size {
    if @messages[id].fate == :held { @update(id, :bounced(:switched_off)) }
  }
}
