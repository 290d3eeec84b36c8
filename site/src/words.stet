// How the console words and colors things.
import ./routing { Course }

pub table tone(course: Course) -> Literal {
  :by_old => "tone-old"
  :direct => "tone-new"
  :failed => "tone-failed"
}
