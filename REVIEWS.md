# Reviews

## 2027-01-09, of commit 25657de

I read the rules, their claims and the views, and tried the page in Chromium:

- 20 random games of up to 60 deeds, in all three scenarios, with edits, steps, forwarding, plugs,
  Take back, Undo and reloads, shared between two tabs. After each deed I compared the clock, totals,
  beliefs, plan, rehearsal and journal's times with the same rules played outside the page, where
  Undo restored a snapshot, and each card with the table of beliefs. None differed.
- A double click on Remove, keys behind five dialogs, full storage, the lease's last minute, a
  retirement made twice and then undone, a log of 2,330 messages, and a dark window 320 wide.

"The usual plan" below is the one in TICKET.md.

### Bug

**1. A dry run says "the same as without this change" of a change that turns a won game into a lost
one.**

- Input: start By the book. Give tallow.example and mail.tallow.example a lifetime of 5m, press Retire
  when ready on both cards, and press Next event. At Tue 12:00, set them to New web and New mail, each
  for 1d, and forward Old mail to mail.lumen.example. Press Next event twice. It's Tue 16:42, both
  servers are retired, and the rehearsal meets all four goals. Press Take back on the Tue 12:00 edit
  of tallow.example.
- Right answer: the dialog warns that this leaves Old web off too soon, with names that lead to it,
  and doesn't call the outcome the same. README.md says of this very case, taking back that points a
  record at a retired server, that "the dry run shows what that would cost". It also says that a dry
  run "says how each old server would end". The owner has settled that its color goes by losses alone.
- What it did: the whole result is "No visitor is lost and no message bounces. That's the same as
  without this change.", with no line for either server. After going ahead, Old web's card says "Off
  too soon", and the report says "Something was left behind", with 1 of 2 retired and 4 of 6 names.
- It says the same words in two more cases. Run the usual plan to Tue 23:58 and take back the edit of
  mail.tallow.example, which leaves 1 of 2 and 5 of 6. Or run it to Tue 23:00 and set lumen.example to
  No such name, which leaves 4 of 6. In each case the rehearsal shows the harm once the change is made.

### For the owner to decide

Each of these looks deliberate, but could hurt a player. I saw each one happen.

1. **Should Take back mend a countdown that the slip has spoiled?** The ticket opens with that wish,
   but SPEC.md's rule about copies stands against it. Run the usual plan to Tue 12:00, set
   tallow.example to Old web for 1d, press +1 hour, and take the edit back. Old web had "3h 2m to go",
   and now has "1d 5h 18m to go", too late for the lease. The dry run does say "Not ready in time", and
   only Undo saves the game. The ticket's case 2 escapes this because no provider took the slip.
2. **Should the game be saved when a dialog holds up a running clock?** While it runs, it's saved only
   on the hour. In a new game, press Run, and open a record at Mon 09:56. However long the dialog stays
   open, a second tab or a reload shows Mon 09:00, and a move in that second tab takes the first back
   to Mon 09:00 too. No move is lost, but the ticket asks that they show "the same game".
3. **Should Try again ask first, or keep the plan?** It's the main button of a failed report. One press
   empties the journal, with the plan's steps that Undo would have returned, and nothing brings them
   back. The list of scenarios warns that the game will be replaced, but the report doesn't.
4. **Should the report be clean if names will fail while the copies run out?** It looks only at the
   lease's last minute, and at the time when every copy has gone. Run the usual plan to Tue 23:00, set
   www.lumen.example to New web, and make lumen.example an alias of it. The report says "Nobody noticed
   a thing". With the same traffic run on past the lease in a test, 2 visitors are then lost, the first
   at Wed 00:08.
