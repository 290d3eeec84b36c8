# Moving to a New Address

This page is a game about moving a company's website and mail to new servers, while the rest of the
internet goes on acting on the old addresses. Tallow & Wick is becoming Lumen, and you have to
retire its old web and mail servers without losing a visitor or a message. The console shows who
still believes what, and counts down to when each old server can go.

To start it, run this command in the project's folder, and open http://127.0.0.1:8080.

    stet run --watch

The page runs in the browser and has no server of its own. It's written in Stet, whose pages are
experimental and have been tried mostly in Chromium.

## The words that you need

- A **record** says what one of your six names stands for, such as that tallow.example is the server
  Old web. A name that begins with `mail.` stands in for a real domain's MX record.
- An **alias** is a record that points at another name, as www.tallow.example points at
  tallow.example.
- A record's **lifetime** is how long its answer may be remembered. On the page, 5m is five minutes
  and 1d is a day.
- A **copy** is what an internet provider remembers of a record that it has looked up. It expires
  when that lifetime is over. Two of the six providers **overstay**, and use it for hours longer.
- The **lease** is the time for which you still have the old servers. The game ends when it does.
- On **moving day**, the new servers come on and the staff leave the old mailboxes.
- A **move** is one thing that you do to a record or a server, and the **journal** lists your moves
  and what has happened. The **plan** lists **steps**, which are moves that will be made for you
  later.

## How to win By the book

By the book is the first scenario, and the page opens on it at Mon 09:00. If it shows an earlier
game, click the scenario's name at the top, and start or restart By the book. Moving day is Tue
12:00, and the lease ends twelve hours later. The old records have a lifetime of a day, so you have
to shorten that first.

1. In the checklist, press **Edit tallow**, choose **5m**, and press **Save**. Do the same with
   **Edit mail.tallow**.
2. Press **Next event**. The clock stops at Tue 12:00. (**Run** gets there too, and lets you watch.)
3. Press **Edit tallow**, choose **New web**, and save. Press **Edit mail.tallow**, choose
   **New mail**, and save. Old web's card now says "3h 2m to go", and Old mail's says "Holding
   mail".
4. Press **Set forwarding**, choose **mail.lumen.example**, and save. Mail that still reaches the
   old server will now be passed on.
5. Press **Next event**. At Tue 15:02, Old web is ready, so press **Retire** on its card.
6. Press **Next event**. At Tue 16:42, Old mail is ready, so press **Retire** on its card.
7. Press **Next event**. The lease ends at Wed 00:00, and the report says "Nobody noticed a thing":

| Goal | Figure |
|-|-|
| Both old servers are retired | 2 of 2 |
| Every name leads to a new server | 6 of 6 |
| No visitor was lost | 4,786 served, 0 lost |
| Every message was delivered | 1,637 of 1,637 |

Along the way, **Who believes what** puts each record beside every provider's copy of it. Click a
record to edit it, or a belief to trace it link by link.

## The rules: what's proved, and what's only tested

The first three rules are those of SPEC.md. What's proved holds for any moves and any traffic, in
one game as it goes forward, and none of it depends on a check at run time.

Two things are only tested throughout. One is what the page draws, including all of its words and
times, and its use by keyboard and on a phone. The other is what's fed to the rules: each scenario's
opening records and copies, each provider's overstay, the traffic, and that the controls do what
they say.

### Shortening a lifetime never shortens a copy that's been handed out

These are proved:

- No move changes any copy, and a copy stays as it is until its time is up. A move changes just what
  it names, so a server that's switched on again keeps its forwarding.
- A new copy lasts for the lifetime that the record states at that moment, plus the provider's
  overstay. "No such name" is remembered like any other answer.
- While a provider has a copy, that's its answer for the name, and otherwise the record is.
- A lookup takes each alias that its provider believes in, and ends at a server, a missing name or a
  name that it has already passed, which is a circle.
- Each visit, message, retry and forward leaves its provider with a copy of each name it looked up.

### A server is never marked ready to retire while an unexpired answer leads to it

Each old server's card has its countdown, its forwarding and its off switch. The console can see
every provider's copies, which a real administrator can't. These are proved:

- A server is ready exactly when no record names it, no copy in use names it (expired or not), and
  it holds no mail. Nobody, asking for any name at any provider, would be sent or forwarded there.
- Retiring is refused exactly when the server isn't ready, but you can still pull the plug. A server
  that's off is "Off too soon" while anything leads there, and otherwise counts as retired.
- A ready server stays ready as time passes, unless a step of your plan points a record at it.
- A countdown ends in the very minute that the last copy goes, and traffic never makes that later.
  With no move or step made, "Ready to retire" follows its last minute, unless the lease has ended.
- Old mail says "Holding mail", with no countdown, exactly while it's on, no record names it and it
  holds mail. So a message that arrives can interrupt its countdown.
- The time given for the last copy is exact under "Holding mail" too, and in "If you repoint now",
  wherever else you then point the records.

It's only tested that under "Holding mail" the card says what has to happen to that mail, and that
whenever Old mail is off, it gives the number of messages that pulling its plug has bounced in this
game, if there are any.

### Every message is counted once, as delivered, waiting or bounced

These are proved:

- Each message that's sent adds one entry to the mail log. Each total is the number of entries in
  that state, and the three add up to all that were sent. No entry is dropped, and one that's
  delivered or bounced never changes.
- A message always goes by what its own provider believes. It's counted as delivered only if it's
  led to the mailboxes that the staff are reading in that minute.
- A sender that gets no answer retries every 10 minutes for 8 hours, and then the message bounces. A
  missing name or a circle bounces it at once.
- Forwarding is to a name, which the visitor's or the sender's provider looks up. If that leads back
  to the same server, the visitor is lost and the message bounces.
- From moving day, Old mail holds the mail that reaches it while it isn't forwarding. Once it
  forwards, it tries to pass that on every 10 minutes, and keeps it while no mail server answers.
- Old mail doesn't hold new mail that it can't forward. If it forwards to the new server before
  moving day, the sender gets no answer.
- Pulling the plug bounces just the mail that Old mail holds, and no other move touches mail.
- A visitor tries once, and is counted once too, as at the new site, at the old site or lost.

### The report

It's proved that nothing is counted after the lease ends, and that the goals of retiring both
servers and delivering every message are met exactly when that's so. It's also proved that the goal
for names is met exactly when the new servers are on and all six names lead there, both at every
provider as the lease ends and by the records alone, as they will once all copies have run out.

The goal for visitors, the count beside a missed goal, and that a missed goal spoils the verdict are
only tested.

### The clock and the journal

These are proved:

- The rule that Run, +1 hour and Next event share stops the clock at the first minute that gets a
  journal entry, and otherwise goes the whole time, or to the end of the lease.
- The journal gets an entry that a server is ready only when it is, and always gets one in the
  minute that waiting makes a running server ready.
- The journal gets a warning an hour before the lease ends, exactly when either old server is still
  on before that minute's steps.
- When a visit or a message fails, or waiting mail bounces as it's tried again, the journal has told
  of that kind of failure since the last move or step.

These are only tested, as are the journal's other entries:

- Each of the clock's controls asks for the right length of time, and Run stays stopped after an
  entry.
- A failure gets an entry unless the same service has failed in the same way within two hours and
  since the last move or step. So one entry can stand for many failures.
- If you point a record back at a server, the entry that called it ready says that it's needed
  again.

### Notices

These are all only tested:

- A notice tells of an event, and has a button that leads to its journal entry or its card, clear of
  the clock's bar. In a window too short for both, the bar scrolls away.
- The notice that a server is ready follows its card, and goes as soon as the card changes. A server
  that's made ready by a move gets that notice, but no journal entry.
- Several steps in one minute share one notice, which leads to the newest one's entry.
- The last hour's warning gets no notice if the plan retires the last server in that same minute.
- Going back, starting a scenario or catching up with another tab removes the notices of the game
  that was left, apart from those that follow a card.
- Notices are hidden while a dialog is open, and their few seconds go on running out.

### The checklist

It's proved that until the lease ends, the checklist's repairs are exactly the old servers that are
off too soon, and the names that the records alone lead to no server, such as an alias of a missing
name. It advises a next item exactly when there are no repairs. It doesn't look for other trouble,
such as a new server that isn't on yet.

It's only tested that the repairs come first, each with a button to switch the server on or to edit
the record. The ticks, and which item it advises, are only tested too.

### The plan and its rehearsal

Choose Later in a record or forwarding dialog to add a timed step, or press Retire when ready on a
card. The **rehearsal** beside the plan shows how the game would end if you did nothing more. These
are proved:

- A timed step is accepted exactly when it's after the present minute and before the lease ends.
  It's made once, in its own minute, and sets a record's answer and lifetime, or a server's
  forwarding, whatever they've become by then.
- Each server has at most one planned retirement. It's made in the first new minute in which the
  server is on and ready, no step then in the plan would point a record at it, and the lease hasn't
  ended. Otherwise it stays in the plan, even if you switch the server off yourself or the lease
  ends. A plan never pulls the plug.
- Steps are made only as the clock arrives at a minute, after its traffic and the entries for that,
  and never in the minute that the lease ends. Timed ones go first, in the order that they were
  added, and then Old web's retirement and Old mail's.
- Each step that's made leaves the plan and gets one journal entry, so the clock stops once for a
  minute's steps. The records, copies, servers and mail are then just as the same moves would leave
  them by hand.
- Adding, changing or removing a step changes no other step, and nothing in the world or the
  journal. A new step goes after every other among ties, including those that were made and may come
  back.
- The rehearsal's four goals are judged on the very ending that the game reaches, however you run
  the clock.

These are only tested:

- A timed step that's changed keeps its place among ties, and stays a timed one. To make it now,
  remove it and make the move.
- The page rehearses again after each thing that you do, and gives each old server's end and the
  next loss. A server that becomes ready only in the minute that the lease ends is "Not ready in
  time".

### The dry run

Each dialog that makes a move or plans one has a **dry run**. It plays the change and the plan to
the end of the lease, and shows what would be lost, including the mail that would still be waiting.

It's proved that a dry run is clean exactly when the game that it played lost no more visitors,
bounced no more mail and left none waiting. It's also proved, of the two endings that it compares,
that it never calls them the same if any of the report's four figures differs.

These are only tested:

- It plays the change that its dialog shows.
- Its color goes by losses alone, so it can be green though the report would miss its goal for the
  servers or the names.
- If the change alters the report's figure for servers or for names, it gives that figure with and
  without the change, and names any server that would end off too soon. It also names one that only
  the change leaves so.
- It says how each old server that's still on would end, which leaves out one whose plug is being
  pulled.

### Going back

The journal's Undo and Rewind go back in time. It's proved that the steps chosen for the plan are
then just those that were in it, and those that it made after the minute you go back to. So a step
that was removed stays removed, and one that was taken back returns only if you go back to before it
was made.

These are only tested:

- Undo goes back to just before one of your moves, or to the minute before one of the plan's steps.
- Rewind, on a failure, goes back to the end of the minute before, and keeps the moves and steps
  made up to then. If the entry stands for many failures, that's before the first of them.
- The game is rebuilt with the right moves, plan and standing edits, and no step acts on a minute
  that has been reached already.
- For every lost visitor and every bounced message, the journal can go back to before it. For mail
  that a pulled plug bounced, that's the move's Undo. This is tried on generated games.

### Taking back an edit

The journal's **Take back** reverses one edit of a record, without going back in time. These are
proved:

- Until the lease ends, it's offered for each record's latest edit that hasn't been taken back,
  whether you, your plan or your predecessor made it, and for no other. A step that set a record to
  what it said already is still an edit, and a take back isn't one.
- It's a move in the present minute, which gives the record the answer and the lifetime that it had
  just before that edit. The journal keeps every entry and gains one.
- The clock, the other records, the servers and the plan stay as they are. It reaches no copy that
  was handed out while the edit stood, and brings back no visitor or message.

It's only tested that it asks first, with a dry run, that the edit's entry is then struck through,
and that the new entry has Undo. Going back to before that entry makes the edit stand again, which
is only tested too.

### Scenarios and saving

It's proved that Try again, in the report of a lost game, starts afresh only after a yes, and that
only the list of scenarios and the report's Next button start a game in another way.

These are only tested:

- There are three scenarios, and each can be finished with no loss.
- Starting one empties the journal and the plan. Try again's question and the list of scenarios both
  warn that the game will go, and Next is offered only after a win.
- The game is saved in the browser with its plan, so a reload or a second tab shows the same game.
  When one tab plays, the others stop and catch up.

## Limits

- Take back doesn't mend a countdown that a copy of the slip has put back. Only going back does.
- A running clock is saved on the hour, so a reload or a second tab can be up to an hour behind it.
- The report judges names as the lease ends and once every copy has gone, and not in between. So it
  can be clean though a name would fail while some copies have run out and others haven't.
- Retire doesn't ask first, even if a step in the plan will point a record at that server. A later
  edit, step or take back can point a record at a retired server too. The server stays off, and the
  rehearsal or the dry run shows the cost.
- Shift+Tab can put the focus behind the clock's bar.
- On a small touch screen, some dialogs have to be scrolled to reach their buttons.

## The code

Run `stet test` for the tests, and `stet prove` for the proofs. The code is all in site/src, and the
files of the first two rows have no vars or views.

| Part | Files |
|-|-|
| The world's rules, and their claims | dns, lookup, routing, drain, ledger, post, world, outlook, plan |
| The game round them | game and its parts in game/, events, tallies, cast, clock, scenario, traffic, goals, checklist, rehearsal, dry_run, recording, survey |
| The page's state | session and its parts in session/, saving, notices, sparks |
| The views | app, and the files that it imports |

Begin with events.stet, which says how a move, a change, a step, an order and an event relate, and
then follow one minute through game/minute.stet. Spec functions, claims and the tests' by-hand
models restate the code on purpose, so keep each apart from the code that it checks.

The page uses Stet's look, data_table, dialog, toasts, shortcuts and icons. It leaves out
extra/undo, since a game is rebuilt from its moves, which is also how it's saved; relative_time,
since that follows the real clock; menus, since each scenario needs room for its story; sortable,
since the plan's order comes from its times; and zoomable, since the whole map fits on the screen.
The plan is a list of sentences, like the journal, so it isn't a data_table.
