# Changeover

A page for the sound engineer of a small outdoor stage, with six bands and a few minutes between
them. It shows which cables have to move between sets, and whether there's time. It's made for a
tablet in the sun, has no server, and saves in the browser. It's written in Stet, whose pages are
experimental, and it has only been tried in Chromium.

    stet run --watch    # serves it at http://127.0.0.1:8080, and needs Node 22.15 or later
    stet test           # runs the tests, some of them in Chromium
    stet prove          # proves the claims
    stet release        # writes the site to site/dist

## Using it

The page opens as the first band comes off. Pick any set along the top.

- **Cards** says what stays plugged in and what moves. Tap **Done** on each card, and the drawing of
  the stage follows. When the band comes off, **Finish this set**.
- **Patch** has each player's mic or direct box, socket and monitor mix. A free option says what
  time it would save or add over the day. A striped one says why it's unavailable, and a tap shows
  the smallest swap that frees it. The padlock keeps a choice as it is.
- **Sockets** and **Gear** show the whole day at once.
- **Save time**, **Lock drums**, **Add fiddler** and **Dead socket** each preview their changes
  first. The brass band's changeover runs late, so try them on that.

Any change can be undone, until the page is reloaded or another tab changes the day.

## The rules

- A piece of gear is in one place during a set: on one input, backstage being rigged for the next
  band, or in the case. A socket takes one cable.
- Only sockets 3 to 6, 13 and 14 supply 48V. Keyboards need two neighboring sockets in one bank of
  eight. No unfinished set uses a dead socket.
- Gear has to suit its instrument. A mix has to be within earshot, and can have only one singer.
- Following the cards turns one band's patch into exactly the next. If the plan changes halfway, the
  remaining cards start from where the cables are.
- Swaps and repairs leave locked choices and finished sets alone. If a lock is in the way, the page
  names it and offers to lift it. It then stays lifted.

Where the brief was silent:

- The smallest swap changes the fewest other choices, up to four. Ties go to the plan that runs
  least late, and then to the quickest. A repair is built from such swaps, one displaced input at a
  time, so it may not be the smallest for the whole day. A set that's playing isn't finished, so a
  swap may change it, and its preview says so.
- Once the band before has finished, giving a rigged input other gear also unticks its rigging,
  which isn't counted as a change. Ticking it again is taken as her word that it was rigged.
- Nobody's input is dropped to make room. So a socket can't be marked dead, or a fiddler added,
  unless a repair is found. The last band needs 13 of the 16 sockets.
- Locking the drums gives every unfinished set the drum mics and sockets of the set that's in view.
- The last finished set can be reopened, unless it used a socket that's now dead.
- The timings are invented, for one person working alone, and are in `rules/timing.stet`. The
  running order rounds them up to the minute.

## What's proved

- In every plan that the page can hold, no gear is in two places during a set, no socket has two
  cables, gear that needs power has it, no stereo pair crosses the end of a bank, and no unfinished
  set is on a dead socket. This is checked on every change and on loading. The proof is that the
  check ensures those things, and that no code can get round it (`day.stet`).
- For any two patches, the list of cards comes to an end, each card can be done when its turn comes,
  and together they make exactly the second patch, wedges included. No gear or socket is used twice
  along the way, and no card pulls out a cable that's already right. Unlike the rule above, this
  needs no check at run time (`changeover.stet`, in the terms of `stagehand.stet`).
- A band's patch has all that was chosen for it and nothing else. A set's cards lead to that patch,
  from the band before's or from the stage as the ticked cards have left it (`patch.stet`,
  `progress.stet` and `show.stet`).
- No choice, swap or repair changes anything that's locked or in a finished set. This too is checked
  on every call: the searches aren't proved, and a proposal that broke the rule would be refused
  (`Show.revised`). Undo, Redo and Start over put back a whole day, locks and all.
- An input or a mix has a reason against it just when it breaks a rule (`clashes.stet`).

## What's only tested

- That a swap or a repair is found, makes the change that was asked for, and drops nobody.
- That a swap is the smallest. Every gear, socket and rigging choice for the most crowded band is
  compared with a brute-force search of up to two changes.
- That each reason is the right one, and that lifting the locks that are named is enough.
- The tables of what suits what and which wedge reaches where, the time estimates, saving and Undo.
- All that's drawn and worded. Page tests read back the cards, times, previews, sheets and drawing.
  `whole_day.tests` also plays random days against a plain model of the stage box.

## The code

In site/src, `rules/` has the rules and searches, and knows nothing of the page. `words/` turns their
answers into text, `views/` draws them, and `state.stet` has all that changes.

The dialogs, tabs, toasts, tooltips, shortcuts, icons, tables and Undo are Stet's own parts, over the
starter's look. These were left out:

- menus and combobox, because the options need to be large and all in view, with their reasons, and
  laid out like the stage box.
- extra/zoomable and extra/panes, because the stage fits at one size, and a stray finger shouldn't
  move it.
- extra/sortable, because the running order is fixed and the order of the cards is worked out.
- extra/diff_view, because a preview compares choices, and that compares text.
