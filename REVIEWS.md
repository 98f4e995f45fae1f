# Reviews

## 2027-01-08, of 5124833

### What was tried

- Some 9,500 random days of 60 steps each, through the rules: the sample day, and eight crowded
  bands with few or many locks. They mixed choices, repairs, lineups, ticks in any order, finishing,
  reopening and cancelling. Nothing panicked, every save read back the same, and no repair moved
  gear before a set played.
- Runs of up to five dead sockets on the sample day, with and without fiddlers or a larger lineup.
- In Chromium: double taps by touch at three tablet sizes, wherever the button stood on the screen;
  Escape and Undo over dialogs; two tabs; odd names; the last minute of the day; and eight bands.
  The slowest preview that was timed took 4 s, for a dead socket on eight crowded bands with many
  locks.
- Not tried: a real tablet, another browser, or saves that older versions really wrote.

### Bugs

**1. A dead socket makes her leave an input out of a band that fits.** From the opening day:

1. In Night Bus Cumbia's lineup, give Beto a tuba, a fiddle and a vocal, in that order.
2. With Night Bus Cumbia in view, add the fiddler.
3. Mark socket 13 dead, and then 7. Then tap socket 5.

The right answer is a repair with nobody left out. Nothing is locked or playing, and four changes,
which is within the limit, get Night Bus Cumbia off socket 5: Beto's accordion goes to 14, his vocal
goes to 15 and takes SM58 B, and Emeka's vocal in Velvet Antenna isn't rigged. The three other
inputs on socket 5, Emeka's among them, each just move to a free one.

The page says "Night Bus Cumbia don't fit. Which input will you leave out?", and offers no other way
to mark the socket dead. If she leaves out the accordion, Put back finds room for it at once. If she
first gives the accordion socket 14 herself, the page finds just the repair above.

**2. "Finish anyway" finishes a different band from the one that it asked about.** From the opening
day, tap Finish this set, and leave the question open. In a second tab, cancel Kite Hospital. Back
in the first, tap Finish anyway.

Nothing should be finished, since the question was about Kite Hospital's cards, and they've gone.
The page's pickers, forms and previews close when another tab changes the day.

The question stays open, and Dolores Tide, who haven't played, are marked Finished. The next cards
start from their patch, which was never on the stage.

**3. Undo stops after 200 changes.** This one is small. Tap Done and Not done by turns, 205 times,
and then Undo until it's disabled. README.md says that any change can be undone until the page is
reloaded or another tab changes the day, so all 205 should be. Only 200 are.

### For the owner to decide

- **Should the page say "don't fit" when it has only stopped looking?** Apart from bug 1, a band
  that needs five changes is told so too, and she's asked to leave an input out. The displaced
  input's own move counts as one of the four. In 4,500 crowded days, a band with room enough was
  said not to fit 11 times.
- **Should gear count as put away once the last card says so?** Give Felix's keys Stereo DI B, and
  tick every card. The last says to put Stereo DI A in the case. Give the keys Stereo DI A again,
  and its card says "It's rigged and waiting backstage", and allows 20 s. If she did as she was
  told, it's in the case, and takes a minute.
- **Should Reopen ask first when it would drop ticks?** Tick two of Kite Hospital's cards, and
  reopen Marsh Marigolds. The ticks go with no warning, and after a reload Undo can't bring them
  back.
