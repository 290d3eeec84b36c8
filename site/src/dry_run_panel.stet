// The dry run in a dialog, and its words. Its rules are in dry_run.stet.
import icons { Icon }
import ./cast
import ./dry_run { Comparison, Losses }
import ./events { Order }
import ./farewells { Farewells }
import ./goals { Goal }
import ./session
import ./words

// With no order, it shows how things stand.
pub view DryRunPanel(order: Order?) {
  live trial = if order is some(chosen) {
    dry_run.after(session.game, chosen)
  } else {
    session.rehearsed
  }

  live found = dry_run.compare(session.world, @trial, session.rehearsed)

  <div class="dry-run {tone(@found.losses)}" role="status">
    <Icon name={icons.flask_conical}/>
    <div>
      <small>"Dry run to the end of the lease, if you did nothing more"</small>
      <strong>{describe(@found.losses)}</strong>
      <small>
        if order is none {
          "That's as things stand."
        } else {
          match @found.likeness {
            :same => "That's the same as without this change."
            :same_losses => "The losses are the same as without this change."
            :other_losses => "Without this change: {describe(@found.losses_without).lower_ascii()}"
          }
        }
      </small>
      if describe_figures(@found) is some(sentence) { <p>{sentence}</p> }
      for service in @found.off_too_soon {
        <p>"{cast.old_server(service).label} would be off too soon."</p>
      }
      <Farewells rehearsed={@trial}/>
    </div>
  </div>
}

// The losses tell of the report's other two figures.
fn describe_figures(found: Comparison) -> Text? {
  var with_it = List<Text>(), without_it = List<Text>()
  for (goal, noun) in [(Goal.servers_retired, "servers"), (Goal.names_moved, "names")] {
    if not found.altered.has(goal) { continue }
    with_it.push("{words.figure(goal, found.figures)} {noun}")
    without_it.push(words.figure(goal, found.figures_without))
  }

  if with_it.is_empty() { return none }
  "The report would have {with_it.join(" and ")}, against {without_it.join(" and ")} without it."
}

// The colors are those of the totals, where waiting mail is amber.
fn tone(losses: Losses) -> Literal {
  if losses.is_clean() { return "tone-new" }
  if losses.visitors > 0 or losses.bounced > 0 { "tone-failed" } else { "tone-old" }
}

fn describe(losses: Losses) -> Text {
  if losses.is_clean() { return "No visitor is lost and no message bounces." }
  lost = "{losses.visitors.with_noun("visitor", "visitors")} lost"
  bounced = "{losses.bounced.with_noun("message", "messages")} bounced"
  waiting = if losses.waiting > 0 { ", {losses.waiting.with_commas()} left waiting" } else { "" }
  "{lost}, {bounced}{waiting}."
}
