# Moving to a New Address

Tallow & Wick is becoming Lumen, and you have to retire its old web and mail servers without losing
a visitor or a message. Six simulated internet providers remember your addresses and aliases for as
long as you told them to, and two of them overstay it.

    stet run --watch    # serves the page at http://127.0.0.1:8080
    stet test
    stet prove

The page runs in the browser with no server. It's written in Stet, whose pages are experimental and
have been tried mostly in Chromium.

## How to use it

Follow the checklist, and press **Run**. The clock stops itself when something needs you.

- **Who believes what** puts each record beside every provider's copy of it. Click a record to edit
  it, or a belief to trace it link by link.
- **Each old server's card** counts down to when its last copy goes, and has its forwarding and its
  off switch.
- **A dry run** in each editing dialog shows what the change would cost before you make it.
- **The journal** can undo any of your moves, by going back to just before it.
- There are three scenarios, and each can be finished with no loss. The game is saved in the
  browser. Tabs share that one save, and the last one played wins.

## The rules that it keeps

**Shortening a lifetime never shortens a copy that's been handed out.** It's proved that no move
changes any copy, and that as time and traffic pass, a copy stays as it is until its time is up. A
new copy lasts for the lifetime that the record states at that moment, plus the provider's overstay.
While a provider holds a copy, that's its answer for the name. Following a chain of aliases from
one answer to the next is only tested.

**A server is never marked ready to retire while an unexpired answer leads to it.** It's proved
that a server is ready exactly when no record names it, no copy in use names it (expired or not),
and it holds no mail. It's also proved that:

- nobody, asking for any name at any provider, would be sent or forwarded to a ready server;
- retiring is refused exactly when the server isn't ready;
- a countdown ends in the very minute that the last copy goes, and traffic never puts it back.

You can still pull the plug, and the card then says "Off too soon" while anything leads there.

**Every message is counted once, as delivered, waiting or bounced.** It's proved that each message
sent adds one entry to the ledger, that each total is the number of entries in that state, and that
the three add up to all that were sent. No entry is dropped, and one that's delivered or bounced
never changes. Which of the three a message deserves is only tested.

No proof says what the page draws. Page tests read back the cards, beliefs, traces, totals, map,
timeline, dry runs and report. The count of visitors, the checklist, the goals, saving and rewinding
are only tested too.

## What the brief left open

- A copy that's being overstayed holds a server back, just as an unexpired one does. The console
  can see every provider's memory, which a real administrator can't.
- The new servers come on at moving day. From then on, mail that reaches the old server waits there
  until it's forwarded, and bounces if the plug is pulled.
- Forwarding is to a name, which the visitor's or sender's provider looks up. If that leads back to
  the same server, the visitor is lost and the message bounces.
- A sender that gets no answer retries every 10 minutes for 8 hours. A visitor tries once.
- A `mail.` name stands in for a domain's MX record. "No such name" is remembered like any answer.
- A game ends with the old servers' lease, and nothing after that is counted.

## The code

It's all in site/src. The files of the first two rows have no vars or views.

| Part | Files |
|-|-|
| The rules, and their claims | dns, lookup, routing, drain, ledger, post, world, outlook |
| The game round them | cast, clock, scenario, traffic, game, goals, checklist, forecast, recording, survey |
| The page's state | session, sparks |
| The views | app, and the files that it imports |

The page uses Stet's look, data_table, dialog, toasts, shortcuts and icons. It leaves out
extra/undo, since a game is rebuilt from its moves, which is also how it's saved; relative_time,
since that follows the real clock; menus, since each scenario needs room for its story; and
zoomable, since the whole map fits on the screen.
