// The steps that are still to be made for the administrator.
import ./cast { Name, Service }
import ./dns { Record }
import ./world { Move, World }

// The moves that can be given a time.
pub type Change = set_record(Name, Record) | forward(Service, Name?)

// A step that was added later has a higher id.
pub data Timed { key id: Int, at: Int, change: Change }

pub type Step = timed(Timed) | retire(Service)

pub fn Change.move(self) -> Move {
  match self {
    :set_record(name, record) => :set_record(name, record)
    :forward(service, name) => :forward(service, name)
  }
}

pub fn Step.move(self) -> Move {
  // A plan never pulls the plug, and only a retirement retires.
  claim match self {
    :timed(Timed { change: :set_record(name, record), .. }) => result == :set_record(name, record)
    :timed(Timed { change: :forward(service, name), .. }) => result == :forward(service, name)
    :retire(service) => result == :retire(service)
  }

  match self {
    :timed(timed) => timed.change.move()
    :retire(service) => :retire(service)
  }
}

// Whether the step would point a record at the service's old server.
pub spec fn Timed.points_at(self, service: Service) -> Bool {
  @change is :set_record(_, record) and record.target == :server(cast.old_server(service))
}

pub type Plan {
  pub readonly timed: List<Timed> = [],
  retires_web: Bool = false,
  retires_mail: Bool = false,
}
  // The timed steps are kept in the order that they were added, and none is there twice.
  claim every later in 0..@timed.size {
    every earlier in 0..later { @timed[earlier].id < @timed[later].id }
  }

pub fn Plan.new() -> Plan { Plan {} }

pub fn Plan.retires(self, service: Service) -> Bool {
  if service == :web { @retires_web } else { @retires_mail }
}

pub spec fn Plan.has(self, step: Step) -> Bool {
  match step {
    :timed(timed) => @timed.has(timed)
    :retire(service) => @retires(service)
  }
}

// Whether these are one step, though it may have been changed.
pub spec fn are_one(a: Step, b: Step) -> Bool {
  a == b or (a is :timed(first) and b is :timed(second) and first.id == second.id)
}

// Adds a step, or changes the one that has its id.
pub fn Plan.put(edit self, step: Step) {
  claim every other: Step {
    @has(other) == if are_one(other, step) { other == step } else { (old self).has(other) }
  }

  match step {
    :timed(timed) => {
      place = @timed.find_where(other => other.id >= timed.id) else @timed.size
      if place < @timed.size and @timed[place].id == timed.id {
        @timed[place] = timed
      } else {
        @timed.insert(place, timed)
      }
    }
    :retire(:web) => @retires_web = true
    :retire(:mail) => @retires_mail = true
  }
}

pub fn Plan.remove(edit self, step: Step) {
  claim every other: Step {
    @has(other) == ((old self).has(other) and not are_one(other, step))
  }

  match step {
    :timed(timed) => @timed.retain(other => other.id != timed.id)
    :retire(:web) => @retires_web = false
    :retire(:mail) => @retires_mail = false
  }
}

// The timed steps by time, with ties in the order that they were added.
pub fn Plan.by_time(self) -> List<Timed> {
  claim is_permutation(result, @timed)
  claim every i in 1..result.size {
    (result[i - 1].at, result[i - 1].id) <= (result[i].at, result[i].id)
  }

  @timed.sorted_by(timed => (timed.at, timed.id))
}

// Every step, in the order that they're listed and made.
pub fn Plan.steps(self) -> List<Step> {
  claim every step: Step { result.has(step) == @has(step) }

  var steps = @by_time().map(timed => Step.timed(timed))
  if @retires_web { steps.push(:retire(:web)) }
  if @retires_mail { steps.push(:retire(:mail)) }
  steps
}

// Takes out the steps that are timed for this minute.
pub fn Plan.take_due(edit self, minute: Int) -> List<Timed> {
  claim result == (old @timed).filter(timed => timed.at == minute)
  claim @timed == (old @timed).filter(timed => timed.at != minute)
  claim every service: Service { @retires(service) == (old self).retires(service) }

  due = @timed.filter(timed => timed.at == minute)
  @timed.retain(timed => timed.at != minute)
  due
}

// Why a retirement has to wait.
pub type Wait = off | not_ready | needed_by(Timed)

pub fn Plan.wait_for(self, service: Service, world: World) -> Wait? {
  spec is_on = world.fleet.old_one(service).is_on
  claim (result is none)
    == (is_on
      and world.can_spare(service)
      and every timed in @timed { not timed.points_at(service) })

  // The reason that's given is true.
  claim match result {
    some(:off) => not is_on
    some(:not_ready) => not world.can_spare(service)
    some(:needed_by(timed)) =>
      world.can_spare(service) and @timed.has(timed) and timed.points_at(service)
    none => true
  }

  if not world.fleet.old_one(service).is_on { return :off }
  if not world.is_ready(service) { return :not_ready }
  for timed in @by_time() {
    :set_record(_, Record { target: :server(server), .. }) = timed.change else continue
    if server.is_old and server.service == service { return :needed_by(timed) }
  }

  none
}
