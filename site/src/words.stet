// How the console words and colors things.
import ./dns { Target }
import ./routing { Course }

pub table tone(course: Course) -> Literal {
  :by_old => "tone-old"
  :direct => "tone-new"
  :failed => "tone-failed"
}

pub fn target(target: Target) -> Text {
  match target {
    :server(server) => server.label
    :alias(name) => "Alias of {name.label}"
    :nothing => "No such name"
  }
}

pub fn short_target(full: Target) -> Text {
  if full is :alias(name) { "→ {name.short}" } else { target(full) }
}
