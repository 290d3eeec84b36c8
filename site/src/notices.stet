// The notices that tell of events, and where their buttons lead.
//
// Each is a toast with a button, which goes when the action or task that shows it is stopped.
// That's what keeps a notice from outliving its news.
import browser
import widgets/toasts
import ./cast { Service }
import ./events { Event }
import ./game { Game }
import ./outlook { Outlook }
import ./routing { Fleet }
import ./words

// `position` is that of the journal's entry that it leads to.
pub data Notice { text: Text, kind: toasts.Kind = :info, position: Size }

// The notices for the journal's entries from this position on, which are all of one minute. The
// plan's steps come last in a minute, and share one notice.
pub fn of_entries(game: Game, first: Size) -> List<Notice> {
  var found = List<Notice>(), steps = List<Size>()
  for position in first..game.journal.size {
    event = game.journal[position].event
    if event is :planned(_) {
      steps.push(position)
    } else if kind_of_notice(event, game.world.fleet) is some(kind) {
      found.push(Notice { text: words.event(event), kind, position })
    }
  }

  match steps {
    [] => {}
    [only] => found.push(Notice { text: words.event(game.journal[only].event), position: only })
    [.., last] => found.push(Notice { text: "Your plan made {steps.size} steps.", position: last })
  }

  found
}

fn kind_of_notice(event: Event, fleet: Fleet) -> toasts.Kind? {
  match event {
    :trouble(_, _) => :error
    // These are a card's news, which has to go as soon as the card changes.
    :ready(_) | :drained(_) => none
    // The plan may have retired the last server in this very minute.
    :last_hour if not fleet.has_old_one_on() => none
    else => :info
  }
}

pub action show(notice: Notice) {
  overlap if running

  if await toasts.show_with_button(notice.text, "See journal", kind: notice.kind, duration: 5s) {
    await lead_to("journal", line: "entry-{notice.position}")
  }
}

// Removes the notices of the journal's entries, for when their game is left.
pub fn withdraw() { show.stop() }

// What there is to announce of a card in this state.
pub fn card_news(state: Outlook, service: Service) -> Event? {
  match state {
    :ready => :ready(service)
    :holding_mail(none) => :drained(service)
    else => none
  }
}

// The card calls this from a task, which it stops when its news changes.
pub fn announce_card(service: Service, news: Event) {
  if await toasts.show_with_button(words.event(news), "Show") {
    await lead_to("card-{service.name}")
  }
}

const gap_below_bar = 8.0

// Gives a panel the focus, and brings it or one of its lines into view. Both are ids.
fn lead_to(panel: Str, line: Str? = none) {
  Window.focus(panel)
  if line is some(id) { Window.scroll_to(id) }
  await next_draw()

  // The clock's bar stays at the top of the window, where it may now cover the element. Its height
  // depends on how its controls wrap and on whether they're for a finger, so it has to be measured.
  element = document.get_element_by_id(line else panel) else return
  bar = document.element("header.top-bar").get_bounding_client_rect()
  hidden = bar.bottom + gap_below_bar - element.get_bounding_client_rect().top
  if hidden > 0.0 { window.scroll_by(top: -hidden) }
}
