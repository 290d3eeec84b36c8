// What has been done and what has happened, newest first, with the points to rewind to.
import icons { Icon }
import ./clock
import ./game { Entry, Event }
import ./session
import ./words

pub view Journal() {
  <section id="journal" class="panel journal" aria-label="Journal" tabindex="-1">
    <h2>"Journal"</h2>
    if session.game.journal.is_empty() {
      <p class="muted">
        "Your changes will be listed here, and you can rewind to before any of them."
      </p>
    }
    <ol>
      for position, entry in reverse session.game.journal key position {
        <Line position={position} entry={entry}/>
      }
    </ol>
  </section>
}

view Line(position: Size, entry: Entry) {
  live correction = words.correction(entry.event, session.world)
  live text = @correction else words.event(entry.event)

  <li class={if @correction is none { tone(entry.event) } else { "tone-old" }}>
    <time>{clock.moment(entry.at)}</time>
    <span>{@text}</span>
    if rewind_label(entry.event) is some(label) {
      <button
        class="ghost small"
        aria-label="{label}: {@text}"
        on.click={session.ask_to_rewind(position)}
      >
        <Icon name={icons.rotate_ccw}/>{label}
      </button>
    }
  </li>
}

table tone(event: Event) -> Literal {
  :trouble(_, _)                          => "tone-failed"
  :moving_day or :drained(_) or :ready(_) => "tone-new"
  else                                    => "action"
}

table rewind_label(event: Event) -> Str? {
  :made(_) or :planned(_)                 => "Undo"
  :moving_day or :drained(_) or :ready(_) => "Rewind"
  else                                    => none
}
