// The running totals of visitors and mail.
import ./session

pub view VisitorTotals() {
  live visitors = session.world.visitors

  <section class="panel totals visitors">
    <header><h2>"Visitors"</h2></header>
    <dl>
      <Total class="tone-new" label="New site" count={@visitors.new_site}/>
      <Total class="tone-old" label="Old site" count={@visitors.old_site}/>
      <Total class="tone-failed" label="Lost" count={@visitors.lost}/>
    </dl>
  </section>
}

pub view MailTotals() {
  live ledger = session.world.ledger

  <section class="panel totals mail">
    <header>
      <h2>"Mail"</h2>
      <button class="link" on.click={session.open(:mail_log)}>
        "See all {@ledger.messages.size.with_commas()} sent"
      </button>
    </header>
    <dl>
      <Total class="tone-new" label="Delivered" count={@ledger.delivered}/>
      <Total class="tone-old" label="Waiting" count={@ledger.waiting}/>
      <Total class="tone-failed" label="Bounced" count={@ledger.bounced}/>
    </dl>
  </section>
}

view Total(label: Str, count: Int, ...div) {
  <div class.zero={count == 0} ...><dt>{label}</dt><dd>{count.with_commas()}</dd></div>
}
