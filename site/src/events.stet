// What the administrator asks for, and what the journal records.
//
// Five types tell of doing something, and each of the other four comes down to the first:
// - A Move, in world.stet, is one thing that's done to the world, whoever does it.
// - A Change, in plan.stet, is a move that can be given a time: setting a record, or forwarding.
// - A Step, in plan.stet, waits in the plan. It's a change with its time, or a retirement.
// - An Order is what the page asks of the game. It may be refused.
// - An Event is what the journal then records: a move and whose it was, or news of the world.
//
// So the order `:now(move)` gets the event `:made(move)` at once. The order `:later(step)` gets
// none until the clock makes the step, and then it gets `:planned(step)`.
import ./cast { Name, Service }
import ./dns { Record }
import ./ledger { Fault }
import ./plan { Step }
import ./world { Move, Trip }

// A move by hand, a step for the plan, or to have a record's latest edit taken back.
pub type Order = now(Move) | later(Step) | take_back(Name)

pub type Event =
  | made(Move)
  | planned(Step)
  | inherited(Move)
  | took_back(Edit)
  | moving_day
  | drained(Service)
  | ready(Service)
  | trouble(Trip, Fault)
  | last_hour
  | lease_ended

// What was done to the world, if the event is somebody's doing.
pub fn Event.move(self) -> Move? {
  match self {
    :made(move) | :inherited(move) => move
    :planned(step) => step.move()
    :took_back(taken) => taken.reversal()
    else => none
  }
}

pub data Entry { at: Int, event: Event }

// An edit of a record: its position in the journal, and what the record said until then.
pub data Edit { position: Size, name: Name, before: Record }

pub fn Edit.reversal(self) -> Move { :set_record(@name, @before) }
