// Every message in the ledger, one to a row.
import fields
import extra/data_table { DataTable, column }
import widgets/dialog
import ./clock
import ./ledger { Fate, Message, status_of }
import ./session

data Row { number: Int, sent: Text, from: Text, to: Text, status: Text, note: Text }
Row is fields.Fields

pub view MailLog() {
  live rows = List.filled_by(
    session.world.ledger.messages.size,
    id => row(id, session.world.ledger.messages[id]),
  )
  live columns = [
    column("number", "No."),
    column("sent", "Sent", sortable: false),
    column("from", "From", filter: true),
    column("to", "To"),
    column("status", "Status", filter: true),
    column("note", "Note"),
  ]
  live table = data_table.table(@rows, row => "{row.number}", @columns, default_sort: "-number")

  <dialog.Dialog class="wide-dialog" aria-label="Mail" on.close={session.close()}>
    <h2>"Every message, counted once"</h2>
    <DataTable
      table={@table}
      label="Messages"
      empty="No mail has been sent yet. Run the clock, and some will come."
    />
    <footer><button on.click={session.close()}>"Close"</button></footer>
  </dialog.Dialog>
}

fn row(id: Int, message: Message) -> Row {
  Row {
    number: id + 1,
    sent: clock.moment(message.sent_at),
    from: message.provider.label,
    to: message.to.label,
    status: status_of(message.fate).label,
    note: note(message.fate),
  }
}

fn note(fate: Fate) -> Text {
  match fate {
    :delivered => ""
    :retrying => "the sender is retrying"
    :held => "held on the old server"
    :bounced(fault) => fault.label
  }
}
