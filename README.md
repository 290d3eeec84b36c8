# Moving to a New Address

Tallow & Wick is becoming Lumen, and you have to retire its old web and mail servers without losing
a visitor or a message. Six simulated internet providers remember your addresses and aliases for as
long as you told them to, and two of them overstay it.

    stet run --watch    # serves the page at http://127.0.0.1:8080
    stet test
    stet prove

The page runs in the browser with no server. It's written in Stet, whose pages are experimental and
have been tried mostly in Chromium.

## How to use it

Follow the checklist, and press **Run**. The clock stops itself when something needs you.

- **The checklist** puts repairs first, until the lease ends: a server that's off too soon, and a
  name that the records alone lead to no server. It names each, with a button to switch the server on
  or to edit the record, and gives no other advice until they're mended. An alias of a missing name is
  listed too.
- **Who believes what** puts each record beside every provider's copy of it. Click a record to edit
  it, or a belief to trace it link by link.
- **Each old server's card** counts down to when its last copy goes, and has its forwarding and its
  off switch. While it says "Holding mail", it also says what has to happen to that mail.
- **A dry run** in each editing dialog shows what the change would cost before you make it. That
  includes the mail that would still be waiting when the lease ends. It plays the plan too, and says
  how each old server would end. If the change alters the report's figure for servers or for names,
  it gives that figure with and without the change, and names any server that would end off too
  soon. It also names one that only the change leaves so. Its color goes by losses alone.
- **The plan** lists the steps that will be made for you. Choose Later in a record or forwarding
  dialog to add a timed step, or Retire when ready on a card. **The rehearsal** beside it shows how
  the game would end if you did nothing more.
- **The journal** can undo any of your moves, by going back to just before it, and any of the plan's
  steps, by going back to the minute before it. Rewind, on a visit or a message that failed, goes
  back to the end of the minute before, and keeps the moves and steps made up to then. The journal can
  also take back one edit of a record, without going back in time.
- **A notice** tells of an event, and has a button that leads to its entry in the journal or to its
  card, clear of the clock's bar. For several steps, that's the newest one's entry. In a window too
  short for both, the bar scrolls away. Going back, starting a scenario or catching up with another
  tab removes the notices of the game that was left, though a card's own notice follows its card.
  Notices are hidden while a dialog is open, and their few seconds go on running out.
- **Try again,** in the report of a lost game, asks first, since the journal and the plan both go.
- There are three scenarios, and each can be finished with no loss. The game is saved in the
  browser. Tabs share that one game: when one plays, the others stop and catch up.

## How a plan works

- A timed step is for a minute after the present one and before the lease ends. It sets a record's
  answer and lifetime, or a server's forwarding, whatever they've become by then.
- Retire when ready waits until the server is on and ready, and no step left in the plan would point
  a record at it. There's one for each server at most, and a plan never pulls the plug.
- Steps are made only as the clock arrives at a minute, after its traffic, and never in the minute
  that the lease ends. Timed ones go first, ties in the order added, and then Old web's retirement
  and Old mail's. Each leaves the plan and gets a journal entry, so the clock stops once for them all.
- Planning changes nothing but the plan. A step that's changed keeps its place among ties.
- Going back keeps the plan, and returns to it the steps that it made after that minute. A step that
  was removed stays removed, and no step acts on a minute that has been reached already.
- The plan is saved with the game, and starting a scenario empties it.

## How taking back works

- Until the lease ends, each record's latest edit that still stands has **Take back**, whether you,
  your plan or your predecessor made it. It asks first, with a dry run.
- It's a move in the present minute, which gives the record the answer and the lifetime that it had
  before that edit. The clock, the other records, your other moves and the plan stay as they are.
- **It doesn't reach a copy that was handed out while the edit stood,** any more than another move
  does, and it brings back no visitor or message.
- The edit's entry stays, struck through, and the record's edit before it is the next that can be
  taken back. The new entry has Undo, and going back to before it makes the edit stand again.
- A step that's taken back returns to the plan only if you go back to before it was made.

## Limits

- Take back doesn't mend a countdown that a copy of the slip has put back. Only going back does.
- A running clock is saved on the hour, so a reload or a second tab can be up to an hour behind it.
- The report judges names as the lease ends and once every copy has gone, and not in between. So it
  can be clean though a name would fail while some copies have run out and others haven't.
- Retire doesn't ask first, even if a step in the plan will point a record at that server. The
  rehearsal shows the cost. Retire when ready does wait for such a step.

## The rules that it keeps

**Shortening a lifetime never shortens a copy that's been handed out.** It's proved that no move
changes any copy, and that as time and traffic pass, a copy stays as it is until its time is up. A
new copy lasts for the lifetime that the record states at that moment, plus the provider's overstay.
While a provider holds a copy, that's its answer for the name, and otherwise the record is. It's
also proved that:

- a lookup takes each alias that its provider believes in, and ends at a server, a missing name or
  a name that it has already passed;
- each visit, message, retry and forward leaves its provider with a copy of each name it looked up;
- a move changes just what it names, so a server that's switched on again keeps its forwarding.

**A server is never marked ready to retire while an unexpired answer leads to it.** It's proved
that a server is ready exactly when no record names it, no copy in use names it (expired or not),
and it holds no mail. It's also proved that:

- nobody, asking for any name at any provider, would be sent or forwarded to a ready server;
- retiring is refused exactly when the server isn't ready;
- a countdown ends in the very minute that the last copy goes, and traffic never makes that later;
- with no move or step made, a countdown's last minute is followed by "Ready to retire", unless the
  lease has ended;
- Old mail says "Holding mail", with no countdown, exactly while it's on, no record names it and it
  holds mail. So a message that arrives can interrupt its countdown;
- the time given for the last copy is exact under "Holding mail" too, and in "If you repoint now",
  wherever else you then point the records;
- the journal gets an entry that a server is ready only when it is, and always gets one in the
  minute that waiting makes a running server ready. That minute's steps come after the entry;
- a ready server stays ready as time and traffic pass, unless a step points a record at it.

The notice that a server is ready follows its card, and goes as soon as the card changes. If you
point a record back at the server, the journal's entry says that it's needed again. Those two are
only tested. You can still pull the plug, and the card then says "Off too soon" while anything leads
there.

**Every message is counted once, as delivered, waiting or bounced.** It's proved that each message
sent adds one entry to the ledger, that each total is the number of entries in that state, and that
the three add up to all that were sent. No entry is dropped, and one that's delivered or bounced
never changes. It's also proved that:

- a message follows the rules for mail in "What the brief left open" when it's sent, retried or
  passed on by the old server, and always goes by what its own provider believes;
- a message is counted as delivered only if it's led to the mailboxes that the staff are reading in
  that minute;
- pulling the plug bounces just the mail that the old server holds, and no other move touches mail;
- each visitor is counted once too, as at the new site, at the old site or lost;
- the report's goals of retiring both servers and delivering every message are met exactly when
  that's so;
- when a visit or a message fails, or waiting mail bounces as it's tried again, the journal has told
  of that kind of failure since the last move or step. One entry can stand for many failures;
- a dry run is clean exactly when the game that it played lost no more visitors, bounced no more
  mail and left none waiting.

**A dry run never says that a change ends the same if any of the report's four figures would
differ.** That's proved of the two endings that it compares. Its words for the figures that differ,
and for a server that would be off too soon, are only tested. It can still be clean, and green,
though the report would miss its goal for the servers or the names.

**The report is clean only if every name would still lead to its new server once all copies have run
out.** It's proved that the goal for names is met exactly when the new servers are on, and all six
names lead there both at every provider as the lease ends, and by the records alone. The count
beside a missed goal, and that a missed goal spoils the verdict, are only tested.

**Run, +1 hour and Next event never pass a journal entry.** They share one rule, and it's proved that
it stops at the first minute that gets an entry, and otherwise goes the whole time, or to the end of
the lease. It's also proved that the journal gets a warning an hour before the lease ends, exactly
when either old server is still on before that minute's steps.

**A step is made once, never early, and does what the same move by hand would do.** It's proved
that a timed step is accepted exactly when it's after the present minute and before the lease ends,
and that the clock takes it out of the plan in its own minute and no other. It's also proved that:

- after a minute's traffic, the journal gains one entry for each step that left the plan: the timed
  ones in their order among ties, then Old web's retirement, then Old mail's;
- the records, copies, servers and mail are then just as those moves would leave them by hand;
- adding, changing or removing a step changes no other step, and nothing in the world or the journal;
- a new step goes after every other among ties, including those that were made and may come back;
- when you go back, the steps chosen for the plan are just those that were in it and those that it
  made after the minute you go back to.

**The plan never switches off a server that isn't ready, or that one of its steps will point a record
at.** It's proved that a planned retirement is made exactly when the server is on and ready, no step
then in the plan would point a record at it, and the lease hasn't ended. A step or a move that you
add afterward can still point a record at the retired server.

**If you do nothing more, the game ends as the rehearsal said.** It's proved that the rehearsal's four
goals are judged on the very ending that the game reaches, however you run the clock. Its lines for
the old servers and the next loss are only tested.

**Taking back an edit changes that record, and nothing else.** It's proved that the edit on offer is
the record's latest that hasn't been taken back, whoever made it, and that there's one exactly when
such an edit exists and the lease hasn't ended. It's also proved that:

- the record gets the answer and the lifetime that it had just before that edit;
- the journal keeps every entry and gains one, in the present minute;
- the clock, the other records, the servers, the plan, every copy, the mail and the counts of
  visitors stay as they are.

**The checklist puts repairs before its other advice.** It's proved that until the lease ends, its
repairs are exactly the old servers that are off though they aren't ready, and the names that the
records alone lead to no server. It has a next step to advise exactly when there are none of those.
It doesn't look for other trouble, such as a new server that isn't on yet.

**Try again never throws a game away unasked.** It's proved that it starts afresh only after a yes.
Only the list of scenarios, which warns of it, and the report's Next button start a game in another
way. That Next is offered only after a win, and the words of the question, are only tested.

### Where the proofs stop

They're about one game as it goes forward, for any moves and any traffic. These are only tested:

- **What the page draws,** including the words and times on a card, in the journal and in a notice.
  Page tests read those back, with the beliefs, traces, totals, mail log, map, timeline, plan,
  rehearsal, dry runs and report. They also check when notices go, that none covers a dialog, that
  their buttons bring the right thing into view in windows of many shapes, and that planning and
  taking back work by keyboard and on a phone.
- **What's fed to the rules:** each scenario's opening records and copies, each provider's overstay,
  the traffic, and that the controls make the moves that they name.
- **Saving and going back:** that a reload or a second tab shows the same game, and that Undo and
  Rewind rebuild the right one, with its moves, its plan and the edits that stand. That includes the
  rule that **for every lost visitor and every bounced message, the journal can go back to before
  it,** which is tried on generated games. For mail that a pulled plug bounced, that's the move's
  Undo.
- **Playing the right game ahead:** that the page rehearses again after each thing that you do, and
  that a dry run plays the change that its dialog shows.
- **The checklist's ticks and which step it advises, the goal for visitors,** the journal's other
  entries, how long each of the clock's controls asks it to run, and that Run stays stopped after an
  entry.

None of these rules depends on a check at run time.

## What the brief left open

- A copy that's being overstayed holds a server back, just as an unexpired one does. The console
  can see every provider's memory, which a real administrator can't.
- The new servers come on at moving day, and the staff leave the old mailboxes. From then on, mail
  that reaches the old server waits there until it's forwarded, and bounces if the plug is pulled.
- A server that's off, with nothing leading to it, counts as retired, even if its plug was pulled.
  Whenever Old mail is off, its card gives the number of held messages that pulling its plug has
  bounced in this game, if there are any.
- Forwarding is to a name, which the visitor's or sender's provider looks up. If that leads back to
  the same server, the visitor is lost and the message bounces. The old server tries to pass on the
  mail that it holds every 10 minutes, and keeps it for as long as no mail server answers.
- A sender that gets no answer retries every 10 minutes for 8 hours, and then the message bounces.
  A missing name or a circle bounces it at once. A visitor tries once.
- Old mail doesn't hold new mail that it can't forward. If it forwards to the new server before
  moving day, the sender gets no answer, and gives up after 8 hours. The dry run warns of that.
- A server that's made ready by a move gets a notice, but no journal entry.
- The journal notes a failed trip or a bounce, and the clock stops, unless the same service has
  failed in the same way within two hours and since the last move or step.
- A `mail.` name stands in for a domain's MX record. "No such name" is remembered like any answer.
- A game ends with the old servers' lease, and nothing after that is counted.
- Retire when ready, added to a server that's ready already, is made in the next minute. It stays in
  the plan if you switch the server off yourself, and is still listed if the lease ends first.
- A server that becomes ready only in the minute that the lease ends is "Not ready in time". The dry
  run for pulling a plug has no line for that server, unless it would end off too soon.
- If the plan retires the last server just an hour before the lease ends, the journal has the warning
  and then the step, as it would by hand, and there's no notice of the warning.
- Several steps in one minute share one notice.
- Rewind on a failure that one entry tells of for many goes back to before the first of them.
- A step that's being changed stays a timed one. To make it now, remove it and make the move.
- A step that set a record to what it said already is still an edit, and taking it back leaves the
  record as it is. A "You took back" entry isn't an edit, so it has only Undo.
- Taking back can point a record at a server that's been retired, as an edit can. The server stays
  off, and the dry run shows what that would cost.

## The code

It's all in site/src. The files of the first two rows have no vars or views.

| Part | Files |
|-|-|
| The rules, and their claims | dns, lookup, routing, drain, ledger, post, world, outlook, plan |
| The game round them | cast, clock, scenario, traffic, game, goals, checklist, rehearsal, forecast, recording, survey |
| The page's state | session, sparks, scrolling |
| The views | app, and the files that it imports |

The page uses Stet's look, data_table, dialog, toasts, shortcuts and icons. It leaves out
extra/undo, since a game is rebuilt from its moves, which is also how it's saved; relative_time,
since that follows the real clock; menus, since each scenario needs room for its story;
sortable, since the plan's order comes from its times; and zoomable, since the whole map fits on
the screen. The plan is a list of sentences, like the journal, so it isn't a data_table.
