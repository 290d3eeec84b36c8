import ../clock { day }
import ../helpers { plan_at, pointing, usual_plan }

fn Game.offers(self) -> List<Size> {
  Name.all.filter_map(name => @edit_to_take_back(name)?.position)
}

test "a record's edits are taken back newest first, whoever made them" {
  var game = Game(:handover)
  plan_at(edit game, 10 * hour, pointing(:tallow, :new_web))
  game.run_until(10 * hour)
  game.point(:tallow, :nothing, hour)
  earlier = [
    Record { target: :server(:new_web), lifetime: 5 },
    Record { target: :alias(:lumen), lifetime: 5 },
    Record { target: :server(:old_web), lifetime: 2 * day },
  ]
  for record in earlier {
    expect game.take_back(:tallow) and game.world.dns.record(:tallow) == record
  }

  expect game.offers() == [1, 2] and not game.take_back(:tallow)
  expect game.now() == 10 * hour and game.plan.steps() == []
}

test "an edit that follows a take back goes back to what was restored" {
  var game = Game(:by_the_book)
  game.point(:tallow, :server(:old_web), hour)
  game.point(:tallow, :nothing, 5)
  expect game.take_back(:tallow)
  game.point(:tallow, :server(:new_web), 5)
  expect game.offers() == [3] and game.take_back(:tallow) and game.offers() == [0]
  expect game.world.dns.record(:tallow) == Record { target: :server(:old_web), lifetime: hour }
}

test "a step that changed nothing is still the edit that's taken back" {
  var game = usual_plan()
  game.shorten()
  game.run_until(12 * hour)
  before = copy game.world
  expect game.take_back(:tallow) and game.world == before and game.offers() == [0, 3]
}

test "an edit can be taken back in the lease's last minute, and no later" {
  minute = each(2 * day - 1, 2 * day)
  var game = usual_plan()
  game.run_until(minute)
  expect game.take_back(:tallow) == (minute < 2 * day)
}

test "taking back leaves the copies and the losses of the time that the edit stood" {
  var game = Game(:by_the_book)
  game.point(:tallow, :nothing, day)
  game.run_until(18 * hour)
  before = copy game.world
  expect before.visitors.lost > 0 and game.take_back(:tallow)
  expect game.world.dns.copies_in_use() == before.dns.copies_in_use()
  expect game.world.visitors == before.visitors

  // The copies go on losing visitors, which is news after a move.
  game.run_until(19 * hour)
  expect game.troubles() == [(:web, :no_such_name), (:web, :no_such_name)]
}

// The model remembers what each record has said, and types the last of that in again.
test "taking back plays the same game as someone who retypes the record" (
  chosen: Scenario,
  deeds: [(u8, Bool, Record?); 12],
) {
  var game = Game(chosen), by_hand = Game(chosen), said = Map<Name, List<Record>>()
  for move in chosen.inherited_moves() {
    if move is :set_record(name, _) { said[name] = [chosen.opening().dns.record(name)] }
  }

  for (minutes, is_mail, typed) in deeds {
    name = if is_mail { Name.mail_tallow } else { Name.tallow }
    game.run_until(game.now() + minutes % 30)
    by_hand.run_until(game.now())
    if typed is some(record) {
      said.get_or_insert(name, []).push(by_hand.world.dns.record(name))
      expect game.make(:set_record(name, record)) and by_hand.make(:set_record(name, record))
    } else {
      earlier = said.get_or_insert(name, []).pop()
      expect game.take_back(name) == (earlier is not none)
      if earlier is some(record) { expect by_hand.make(:set_record(name, record)) }
    }

    expect game.world == by_hand.world and game.journal.size == by_hand.journal.size
  }
}
