// How the simulated internet works, and the keyboard's shortcuts.
import widgets/dialog
import widgets/shortcuts { Command }
import ./clock { span }
import ./post
import ./session

pub type Action = toggle_clock | skip_an_hour | next_event | help

pub const commands: List<Command<Action>> = [
  Command { id: Action.toggle_clock, label: "Run or pause", keys: "r" },
  Command { id: Action.skip_an_hour, label: "Skip an hour", keys: "h" },
  Command { id: Action.next_event, label: "Skip to the next event", keys: "n" },
  Command { id: Action.help, label: "Show this help", keys: "?" },
]

pub fn run(command: Action) {
  match command {
    :toggle_clock => session.toggle_clock()
    :skip_an_hour => session.skip_an_hour()
    :next_event => session.skip_to_next_event()
    :help => session.open(:help)
  }
}

pub view Help() {
  <dialog.Dialog aria-label="Help" on.close={session.close()}>
    <div class="stack help">
      <h2 tabindex="-1" autofocus>"How it works"</h2>
      <p>
        <strong>"Records. "</strong>
        "Each of your names stands for a server, or is an alias of another name. Internet providers "
        "look it up for their customers, and keep a copy for the record's lifetime, or TTL. Two of "
        "them overstay it. Nothing that you do can reach a copy once it's out."
      </p>
      <p>
        <strong>"Visitors "</strong>
        "try once. If no server answers, or they're sent in a circle, they're lost."
      </p>
      <p>
        <strong>"Mail "</strong>
        "is more patient. If no server answers, its sender tries every {post.retry_interval} minutes "
        "for {span(post.patience)}. A circle or a missing name bounces it at once. From moving day, "
        "mail that reaches the old server waits there until you forward it."
      </p>
      <p>
        <strong>"An old server is ready to retire "</strong>
        "when no record and no copy leads to it, and it holds no mail. Retire both before the lease ends."
      </p>
      <p>
        <strong>"Planning. "</strong>
        "Choose Later in a record or forwarding dialog, or Retire when ready on a card, to add a step "
        "to your plan. The rehearsal shows how the game would end if you did nothing more. Each step "
        "is made after its minute's traffic, and stops the clock. Undo gives it back to be changed."
      </p>
      <p>
        <strong>"Take back, "</strong>
        "in the journal, puts one record back as it was before its latest edit. The clock and your "
        "other moves stay, and so does any copy that a provider took. Undo goes back in time, and "
        "drops your later moves too."
      </p>
      <shortcuts.Sheet commands={commands}/>
    </div>
    <footer><button on.click={session.close()}>"Close"</button></footer>
  </dialog.Dialog>
}
