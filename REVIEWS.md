# Reviews

## 2027-01-09, of commit 25657de

I read the rules, their claims and the views, and tried the page in Chromium:

- 20 random games of up to 60 deeds, in all three scenarios, with edits, steps, forwarding, plugs,
  Take back, Undo and reloads, shared between two tabs. After each deed I compared the clock, totals,
  beliefs, plan, rehearsal and journal's times with the same rules played outside the page, where
  Undo restored a snapshot, and each card with the table of beliefs. None differed.
- A double click on Remove, keys behind five dialogs, full storage, the lease's last minute, a
  retirement made twice and then undone, a log of 2,330 messages, and a dark window 320 wide.

"The usual plan" below is the one in TICKET.md.

### Bug

**1. A dry run says "the same as without this change" of a change that turns a won game into a lost
one.**

- Input: start By the book. Give tallow.example and mail.tallow.example a lifetime of 5m, press Retire
  when ready on both cards, and press Next event. At Tue 12:00, set them to New web and New mail, each
  for 1d, and forward Old mail to mail.lumen.example. Press Next event twice. It's Tue 16:42, both
  servers are retired, and the rehearsal meets all four goals. Press Take back on the Tue 12:00 edit
  of tallow.example.
- Right answer: the dialog warns that this leaves Old web off too soon, with names that lead to it,
  and doesn't call the outcome the same. README.md says of this very case, taking back that points a
  record at a retired server, that "the dry run shows what that would cost". It also says that a dry
  run "says how each old server would end". The owner has settled that its color goes by losses alone.
- What it did: the whole result is "No visitor is lost and no message bounces. That's the same as
  without this change.", with no line for either server. After going ahead, Old web's card says "Off
  too soon", and the report says "Something was left behind", with 1 of 2 retired and 4 of 6 names.
- It says the same words in two more cases. Run the usual plan to Tue 23:58 and take back the edit of
  mail.tallow.example, which leaves 1 of 2 and 5 of 6. Or run it to Tue 23:00 and set lumen.example to
  No such name, which leaves 4 of 6. In each case the rehearsal shows the harm once the change is made.

### For the owner to decide

Each of these looks deliberate, but could hurt a player. I saw each one happen.

1. **Should Take back mend a countdown that the slip has spoiled?** The ticket opens with that wish,
   but SPEC.md's rule about copies stands against it. Run the usual plan to Tue 12:00, set
   tallow.example to Old web for 1d, press +1 hour, and take the edit back. Old web had "3h 2m to go",
   and now has "1d 5h 18m to go", too late for the lease. The dry run does say "Not ready in time", and
   only Undo saves the game. The ticket's case 2 escapes this because no provider took the slip.
2. **Should the game be saved when a dialog holds up a running clock?** While it runs, it's saved only
   on the hour. In a new game, press Run, and open a record at Mon 09:56. However long the dialog stays
   open, a second tab or a reload shows Mon 09:00, and a move in that second tab takes the first back
   to Mon 09:00 too. No move is lost, but the ticket asks that they show "the same game".
3. **Should Try again ask first, or keep the plan?** It's the main button of a failed report. One press
   empties the journal, with the plan's steps that Undo would have returned, and nothing brings them
   back. The list of scenarios warns that the game will be replaced, but the report doesn't.
4. **Should the report be clean if names will fail while the copies run out?** It looks only at the
   lease's last minute, and at the time when every copy has gone. Run the usual plan to Tue 23:00, set
   www.lumen.example to New web, and make lumen.example an alias of it. The report says "Nobody noticed
   a thing". With the same traffic run on past the lease in a test, 2 visitors are then lost, the first
   at Wed 00:08.

## 2027-01-09, a second look, at commit dfc320c

No code has changed since the review above, so its bug and its questions stand. I looked where it
didn't, driving the released page in Chromium with a mouse, keys and an emulated touch screen:

- 12 games with random plans, in all three scenarios, played with Run at Fast. In each of some 11,000
  frames I checked SPEC.md's three rules and the countdowns against what the page drew. None broke.
  Run always stopped in the minute of the newest entry, and each report matched the first rehearsal.
- Leaving the site and coming Back after another tab had played, with the clock stopped and running.
  A frozen tab, and storage that's cleared or forbidden. No move was lost without a warning.
- Double taps on Take back and Undo, a half-typed time, and the mail log's pages, search and filter
  counts. Dry runs that leave up to 2,200 messages waiting took under a tenth of a second.
- The handover played as a newcomer would, each notice's button, Tab and Shift+Tab through the whole
  page, and phones held either way.

### Bugs

Both are small, and neither loses data or gets a count wrong.

**1. A failed report says that the journal can go back to before the loss, when it can't.**

- Input: start The handover, and press Next event. It's Mon 09:01, with 3 visitors lost. Switch on Old
  web, make www.tallow.example an alias of tallow.example, set mail.tallow.example to New mail, and
  forward Old mail to mail.lumen.example. Press Retire when ready on both cards, and run to the end.
  Those 3 visitors are all that spoils the report.
- Right answer: the report says "The journal shows what happened, and can take you back to before it
  did." So either the journal leads back to Mon 09:00, or the report doesn't say that it does.
- What it did: the earliest Undo, of "You switched on Old web", goes to Mon 09:01, with the 3 still
  lost. No entry from before that has Undo or Rewind, so the player has undone the whole game and
  still can't win it. If The handover is left alone to the end, the report says the same of a journal
  that has ten entries and no button at all.

**2. On a phone, a notice's See journal doesn't show the entry that it tells of.**

- Input: on a touch screen 390 wide and 800 high, run the usual plan to Tue 16:42. Set tallow.example
  to No such name, and press Next event. Tap See journal on the notice "Someone at Harbor couldn't
  reach tallow.example: no such name."
- Right answer: that entry is in view, since it's what the button is for. So is the edit just before
  it, whose Take back is the cure.
- What it did: it shows the middle of the journal's 12 entries. The failure is off the top of the
  screen, and the edit is behind the clock's bar. The first line in view is "Your plan retired Old
  mail.", which looks like the latest news. The usual plan alone is enough: the entry for the notice
  at Tue 16:42 is wholly behind the bar, and at 360 by 640 so is the one at Tue 12:00.

### For the owner to decide

I saw each one happen.

1. **Should Retire ask first when a step in the plan will point a record at the server?** Retire when
   ready waits for such a step, but Retire has no dry run. At Tue 15:02, with Old web ready and its
   retirement not in the plan, have steps that set tallow.example to Old web at 17:00 and to New web
   at 17:30, each for 5m. The card says "Nothing leads here any more", and one press of Retire takes
   the rehearsal from 0 visitors lost to 32. README.md names only a step that's added afterward.
2. **Should the checklist lead through The handover?** README.md says "Follow the checklist, and press
   Run". Repoint mail.tallow.example and forward Old mail, as it asks. Four steps are then ticked, and
   it says "Run the clock until the countdowns end", which loses 2,405 visitors. The story and the
   outages above it do warn, but no step mentions Old web's plug or the missing www.tallow.example.
3. **Should the dialogs' buttons stay in view on a touch screen?** The phone tests use a narrow window
   with a mouse, and the text and controls are larger by touch. At 390 by 800, a record's dialog with
   Later has to be scrolled to reach Add to plan, and the help to reach Close. At 360 by 640, the
   clock's bar covers a third of the screen. The ticket's case 6 works at both sizes.
4. **Should the keyboard's focus stay clear of the clock's bar?** In a new game at 1400 by 800, Tab to
   the last belief, scroll to the foot of the page, and go up with Shift+Tab. All three of Old mail's
   buttons take the focus while they're wholly behind the bar, and Retire when ready doesn't ask first.
