// The whole scenario from left to right, with a bar for each half hour's trips.
import ./clock { hour }
import ./scenario { start }
import ./session
import ./tallies { Tally, slot_minutes }
import ./traffic
import ./words

// The chart is measured in minutes across and trips up.
const height = traffic.peak_trips * slot_minutes
const tick_minutes = 12 * hour

pub view Timeline() {
  live moving_day = session.game.scenario.moving_day
  live end = session.game.scenario.lease_ends_at
  live steps = session.game.plan.by_time()

  fn across(minute: Int) -> F64 { 100.0 * F64(minute - start) / F64(@end - start) }

  <section class="panel timeline" aria-label="Timeline">
    <div class="plot">
      if @moving_day > start {
        <div class="overlap" style.left="{across(@moving_day)}%">
          <span class="wide-only">"Moving day"</span>
        </div>
      }
      <svg
        viewBox="{start} 0 {@end - start} {height}"
        preserveAspectRatio="none"
        role="img"
        aria-label="Trips in each half hour, colored as on the map"
      >
        for slot, tally in session.game.tallies key slot {
          <Bar x={start + slot * slot_minutes} tally={tally}/>
        }
      </svg>
      if session.game.tallies.is_empty() and @steps.is_empty() {
        <p class="waiting">"Traffic will be charted here once the clock runs."</p>
      }
      for timed in @steps {
        ties = @steps.filter(other => other.at == timed.at)
        label = "Planned for {clock.moment(timed.at)}: {words.step(:timed(timed))}"
        <span
          class="mark"
          role="img"
          aria-label={label}
          title={label}
          style.left="{across(timed.at)}%"
          style.top="{mark_top(ties.count(other => other.id < timed.id), ties.size)}%"
        ></span>
      }
      <span class="lease">"Lease ends"</span>
      <div class="now" style.left="{across(session.now)}%"></div>
    </div>
    <div class="ticks">
      for minute in tick_minutes..@end by tick_minutes {
        <span style.left="{across(minute)}%">{clock.moment(minute)}</span>
      }
    </div>
  </section>
}

// The marks of one minute's steps go one below the other, and close up if there are many.
fn mark_top(place: Int, ties: Int) -> F64 { 30.0 + 60.0 * F64(place) / F64(max(ties, 4)) }

view Bar(x: Int, tally: Tally) {
  <g>
    <Block class="tone-failed" x={x} below={0} trips={tally.failed}/>
    <Block class="tone-old" x={x} below={tally.failed} trips={tally.by_old}/>
    <Block class="tone-new" x={x} below={tally.failed + tally.by_old} trips={tally.direct}/>
  </g>
}

view Block(x: Int, below: Int, trips: Int, ...rect) {
  if trips > 0 {
    <rect x={x + 2} y={height - below - trips} width={slot_minutes - 4} height={trips} .../>
  }
}
