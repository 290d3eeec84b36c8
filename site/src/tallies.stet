// The counts behind the timeline's chart.
import ./routing { Route }
import ./scenario

// The trips that were made in one slot of time, by how they went.
pub data Tally { direct: Int = 0, by_old: Int = 0, failed: Int = 0 }

pub const slot_minutes = 30

// Counts the routes of the minute that has just passed. Each minute has to be added in its turn.
pub fn add_minute(edit slots: List<Tally>, now: Int, routes: [Route]) {
  if (now - scenario.start - 1) % slot_minutes == 0 { slots.push(Tally {}) }
  edit tally = slots[slots.size - 1]
  for route in routes {
    match route.course() {
      :direct => tally.direct += 1
      :by_old => tally.by_old += 1
      :failed => tally.failed += 1
    }
  }
}
