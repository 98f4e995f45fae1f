# Reviews

Each review is of the commit that it names. Two of the bugs below are still open: the second
review's 2 and 3. The rest, and the owner's questions, have been fixed or settled, and README.md has
the rules.

## 2027-01-08, of 5124833

### What was tried

- Some 9,500 random days of 60 steps each, through the rules: the sample day, and eight crowded
  bands with few or many locks. They mixed choices, repairs, lineups, ticks in any order, finishing,
  reopening and cancelling. Nothing panicked, every save read back the same, and no repair moved
  gear before a set played.
- Runs of up to five dead sockets on the sample day, with and without fiddlers or a larger lineup.
- In Chromium: double taps by touch at three tablet sizes, wherever the button stood on the screen;
  Escape and Undo over dialogs; two tabs; odd names; the last minute of the day; and eight bands.
  The slowest preview that was timed took 4 s, for a dead socket on eight crowded bands with many
  locks.
- Not tried: a real tablet, another browser, or saves that older versions really wrote.

### Bugs

**1. A dead socket makes her leave an input out of a band that fits.** From the opening day:

1. In Night Bus Cumbia's lineup, give Beto a tuba, a fiddle and a vocal, in that order.
2. With Night Bus Cumbia in view, add the fiddler.
3. Mark socket 13 dead, and then 7. Then tap socket 5.

The right answer is a repair with nobody left out. Nothing is locked or playing, and four changes,
which is within the limit, get Night Bus Cumbia off socket 5: Beto's accordion goes to 14, his vocal
goes to 15 and takes SM58 B, and Emeka's vocal in Velvet Antenna isn't rigged. The three other
inputs on socket 5, Emeka's among them, each just move to a free one.

The page says "Night Bus Cumbia don't fit. Which input will you leave out?", and offers no other way
to mark the socket dead. If she leaves out the accordion, Put back finds room for it at once. If she
first gives the accordion socket 14 herself, the page finds just the repair above.

**2. "Finish anyway" finishes a different band from the one that it asked about.** From the opening
day, tap Finish this set, and leave the question open. In a second tab, cancel Kite Hospital. Back
in the first, tap Finish anyway.

Nothing should be finished, since the question was about Kite Hospital's cards, and they've gone.
The page's pickers, forms and previews close when another tab changes the day.

The question stays open, and Dolores Tide, who haven't played, are marked Finished. The next cards
start from their patch, which was never on the stage.

**3. Undo stops after 200 changes.** This one is small. Tap Done and Not done by turns, 205 times,
and then Undo until it's disabled. README.md says that any change can be undone until the page is
reloaded or another tab changes the day, so all 205 should be. Only 200 are.

### For the owner to decide

- **Should the page say "don't fit" when it has only stopped looking?** Apart from bug 1, a band
  that needs five changes is told so too, and she's asked to leave an input out. The displaced
  input's own move counts as one of the four. In 4,500 crowded days, a band with room enough was
  said not to fit 11 times.
- **Should gear count as put away once the last card says so?** Give Felix's keys Stereo DI B, and
  tick every card. The last says to put Stereo DI A in the case. Give the keys Stereo DI A again,
  and its card says "It's rigged and waiting backstage", and allows 20 s. If she did as she was
  told, it's in the case, and takes a minute.
- **Should Reopen ask first when it would drop ticks?** Tick two of Kite Hospital's cards, and
  reopen Marsh Marigolds. The ticks go with no warning, and after a reload Undo can't bring them
  back.

## 2027-01-08, second review, of a7ab8d3

The code is as it was for the review above, so its bugs and questions stand. This one looked
elsewhere, and found only small bugs. Each bug and question below was seen in Chromium.

### What was tried

- Saves that older versions really wrote. Five earlier builds each played 30 random days, and
  today's page loaded them. Every card, time and choice read the same, but for wording that has
  changed since. The one difference was a cable that a ticked card had picked up, which is rightly
  no longer under "Stays as it is".
- Some 15,000 random days through the rules, half of them crowded, with locks lifted and inputs left
  out as the preview does it. Nothing panicked, "Unlock and look again" never led to a dead end, and
  every dead socket could be marked. No repair moved gear, except backstage while a set played.
- In Chromium: a killed browser, storage that's full from the first tap, Start over on an old save,
  a held Enter, dark mode, and double taps by touch on the buttons that close a dialog. Also Undo
  and Redo of a new day on every screen, another tab's new day under an open picker, form or
  preview, and a lineup that removes one player and swaps two others.
- Not tried: a real tablet, or another browser.

### Bugs

**1. A mic is said to be backstage after the card that sent it there is taken back.** It takes two
changes of mind while a set plays. From the opening day:

1. Tick all of Kite Hospital's cards. Give Ansel's vocal SM58 C, and tick both new cards. The second
   fetches it from the case.
2. Give Ansel SM58 B again. In Dolores Tide, give Booker's vocal SM58 C, and tick Rig backstage.
3. Tick "Unplug SM58 C", which sends it backstage, and tap Not done on it.
4. Untick Booker's Rig backstage, and tap Not done on "Plug in SM58 C".

SM58 C should be in the case. Both cards that moved it have been taken back, and it was still
plugged in when she marked it for rigging. Without step 3, the page does have it in the case.

Gear says "Now backstage", and the last card says "SM58 C is backstage, and isn't needed now. Put it
in the case."

**2. The heading says "Bare stage" over a stage with eight cables on it.** From the opening day,
reopen Marsh Marigolds, and cancel them.

Their cables are still plugged in, so the heading shouldn't call the stage bare. It says "Bare stage
→ Kite Hospital", beside three cables that stay and cards that unplug or move five more. The cards
themselves are right.

**3. Renaming a player warns that a playing band's patch would change.** Tick all of Kite Hospital's
cards. In their lineup, change Pip to Pippa, and tap Preview.

The preview may say that they're playing, but no choice changes. It says "Kite Hospital are playing,
and this would change their patch", above a list that has only the name.

### For the owner to decide

- **Should Reopen bring back the cards that "Finish anyway" skipped?** From the opening day, finish
  Kite Hospital with nothing ticked, as if by mistake, and reload, so that there's no Undo. Reopen
  them. All eleven cards are gone, the estimate is 3 min, and all nine of their cables are under
  "Stays as it is", six of which she never set up. README.md says that finishing takes the cards as
  done, but Reopen is the only way back that she has left.
- **Should Lock drums be refused for a kit that fits?** Mark sockets 14, 2 and 15 dead, in that
  order. Give Cleve's kick socket 10, and accept the swap. With Dolores Tide in view, Lock drums
  says "No way was found to fit the other players round this kit", and names no band. Give Vesper's
  acoustic guitar, in Velvet Antenna, the Passive DI, and it works. This seems to be the limit of
  four changes again. In the random days, a kit with room enough was refused about 200 times, 15 of
  them on days that began as the sample.
- **Should a drum that's put back rejoin the locked kit?** Lock the drums, and mark sockets 12, 16,
  11 and 5 dead, unlocking Dag's overhead to leave it out. The button still says "Unlock drums".
  Mark 5 working, and put the overhead back. It goes in socket 5, unlocked, though the kit has it in
  3. The button now says "Lock drums", which the preview didn't mention, and the drums of a band
  that she then adds aren't locked, and follow Dag's.
