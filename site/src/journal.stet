// What has been done and what has happened, newest first, with the points to rewind to and the
// edits that can be taken back.
import icons { Icon }
import ./cast { Name }
import ./clock
import ./events { Edit, Entry, Event }
import ./session
import ./words

pub view Journal() {
  live offers = Name.all.filter_map(name => session.game.edit_to_take_back(name))
  live taken_back = Set.of(session.game.taken_back())

  <section id="journal" class="panel journal" aria-label="Journal" tabindex="-1">
    <h2>"Journal"</h2>
    if session.game.journal.is_empty() {
      <p class="muted">
        "Your changes will be listed here, and you can rewind to before any of them."
      </p>
    }
    <ol>
      for position, entry in reverse session.game.journal key position {
        <Line
          position={position}
          entry={entry}
          offer={@offers.first_where(it => it.position == position)}
          is_taken_back={@taken_back.has(position)}
        />
      }
    </ol>
  </section>
}

view Line(position: Size, entry: Entry, offer: Edit?, is_taken_back: Bool) {
  live correction = words.correction(entry.event, session.world)
  live text = @correction else words.event(entry.event)

  <li
    id="entry-{position}"
    class={if @correction is none { tone(entry.event) } else { "tone-old" }}
  >
    <time>{clock.moment(entry.at)}</time>
    if is_taken_back {
      <span><s>{@text}</s></span>
      <small class="badge">"Taken back"</small>
    } else {
      <span>{@text}</span>
    }
    if offer is some(chosen) {
      <button
        class="ghost small"
        aria-label="Take back: {@text}"
        on.click={session.open(:take_back(chosen))}
      >
        <Icon name={icons.eraser}/>"Take back"
      </button>
    }
    if rewind_label(entry.event) is some(label) {
      <button
        class="ghost small"
        aria-label="{label}: {@text}"
        on.click={session.ask_to_rewind(position)}
      >
        <Icon name={icons.rotate_ccw}/>{label}
      </button>
    }
  </li>
}

table tone(event: Event) -> Literal {
  :trouble(_, _)                          => "tone-failed"
  :moving_day or :drained(_) or :ready(_) => "tone-new"
  else                                    => "action"
}

table rewind_label(event: Event) -> Str? {
  :made(_) or :planned(_) or :took_back(_) => "Undo"
  :moving_day or :drained(_) or :ready(_)  => "Rewind"
  :trouble(_, _)                           => "Rewind"
  else                                     => none
}
