import ./scenario { Scenario }
import ./clock

fn forwarding(id: Int, at: Int) -> Timed { Timed { id, at, change: :forward(:mail, :mail_lumen) } }

fn plan_of(steps: [Step]) -> Plan {
  var plan = Plan()
  for step in steps { plan.put(step) }
  plan
}

test "steps are listed by time, ties as they were added, and then each retirement once" {
  timed = [forwarding(1, 700), forwarding(2, 600), forwarding(3, 700)].map(it => Step.timed(it))
  plan = plan_of([Step.retire(:mail), :retire(:web), :retire(:mail)] + timed)
  expect plan.steps() == [timed[1], timed[0], timed[2], :retire(:web), :retire(:mail)]
}

test "a step that's changed, or that comes back, keeps its place among ties" {
  var plan = plan_of([:timed(forwarding(2, 600)), :timed(forwarding(3, 700))])
  plan.put(:timed(forwarding(2, 700)))
  plan.put(:timed(forwarding(1, 700)))
  expect plan.by_time() == [forwarding(1, 700), forwarding(2, 700), forwarding(3, 700)]

  plan.remove(:timed(forwarding(2, 700)))
  expect plan.take_due(699) == []
  expect plan.take_due(700) == [forwarding(1, 700), forwarding(3, 700)] and plan.steps() == []
}

test "a retirement waits for its server to be on and ready, and for steps that point at it" {
  var world = Scenario.by_the_book.opening()
  back = Timed {
    id: 1,
    at: 9_000,
    change: :set_record(:www_lumen, Record { target: :server(:old_web), lifetime: 5 }),
  }

  expect plan_of([]).wait_for(:web, world) == :not_ready
  expect world.apply(:set_record(:tallow, Record { target: :server(:new_web), lifetime: 5 }))
  for _ in 0..2 * clock.day { _ = world.advance([]) }
  expect plan_of([:timed(forwarding(1, 9_000))]).wait_for(:web, world) is none
  expect plan_of([:timed(back)]).wait_for(:web, world) == :needed_by(back)
  expect world.apply(:retire(:web))
  expect plan_of([]).wait_for(:web, world) == :off
}
