// The frame of the dialogs whose change can be made now, or be added to the plan for later.
import ./choice { Choice }
import ./clock { day, hour, moment }
import ./events { Order }
import ./game { Game }
import ./move_dialog { MoveDialog }
import ./plan { Change, Timed }
import ./session

// `is_so_already` says that the change matches today's setting. `step` is the one in the plan that
// it would replace, if any.
pub view ChangeDialog(
  title: Str,
  change: Change,
  is_so_already: Bool,
  step: Timed?,
  children: view(),
) {
  live offered = step?.at else first_offer(session.game)
  var is_later = step is not none
  var chosen_day = @offered / day
  var typed_time = clock.time_of_day(@offered)

  live at = clock.parse_time_of_day(@typed_time).map(minutes => @chosen_day * day + minutes)
  live refusal = refusal_of(session.game, @at)
  live order: Order? = if not @is_later {
    if is_so_already { none } else { :now(change.move()) }
  } else if @at is some(at) and @refusal is none {
    timed = Timed { id: step?.id else session.game.new_step_id(), at, change }
    if step == timed { none } else { :later(:timed(timed)) }
  } else {
    none
  }

  <MoveDialog
    title={title}
    order={@order}
    accept={if @is_later and step is none { "Add to plan" } else { "Save" }}
  >
    children()
    <fieldset class="choices when">
      <legend>"When"</legend>
      if step is none {
        <Choice
          group="when"
          is_chosen={not @is_later}
          takes_focus={false}
          on.choose={@is_later = false}
        >
          "Now"
        </Choice>
        <Choice group="when" is_chosen={@is_later} takes_focus={false} on.choose={@is_later = true}>
          "Later"
        </Choice>
      }
      if @is_later {
        <div class="moment">
          <select aria-label="Day" aria-describedby="refusal" value={edit @chosen_day}>
            for number in 0..=session.game.scenario.lease_ends_at / day {
              <option value={number}>{clock.weekday(number * day)}</option>
            }
          </select>
          <input
            type="time"
            aria-label="Time"
            aria-describedby="refusal"
            aria-invalid={@refusal is not none}
            value={edit @typed_time}
          />
        </div>
        <small id="refusal" class="tone-failed" role="alert">{@refusal else ""}</small>
      }
    </fieldset>
  </MoveDialog>
}

// The next whole hour, or the next minute if the lease is about to end.
fn first_offer(game: Game) -> Int {
  next_hour = (game.now() / hour + 1) * hour
  if game.check_time(next_hour) is none { next_hour } else { game.now() + 1 }
}

fn refusal_of(game: Game, at: Int?) -> Text? {
  minute = at else return "Give a time, with its hour and its minute."
  match try game.check_time(minute) {
    :too_early => "That's too early. It must be after the present minute, {moment(game.now())}."
    :too_late =>
      "That's too late. It must be before the lease ends, at {moment(game.scenario.lease_ends_at)}."
  }
}
