# Changeover

Changeover is a web page for the sound engineer of a small outdoor stage, who has up to eight bands
in a day and a few minutes between them. She chooses a mic or direct box, a stage box socket and a
monitor mix for each player. The page then tells her which cables have to move between sets, and
whether there's time. It's made for a tablet in the sun, has no server, and saves in the browser.

## Running it

The page is written in Stet, whose pages are experimental, and it has only been tried in Chromium.
You need `stet`, and Node 22.15 or later. Run these from the top of the project.

    stet run --watch    # serves the page at http://127.0.0.1:8080
    stet test           # runs the tests, some of them in Chromium
    stet prove          # proves the claims
    stet release        # writes the site to site/dist

## A first changeover

1. Run `stet run --watch`, and open http://127.0.0.1:8080. The page opens on a sample day, as the
   first band comes off. If you've used it before, tap **Start over**, which is the eraser at the
   top right, and then **Erase my changes**.
2. The heading says "Marsh Marigolds → Kite Hospital", and the estimate is "8 min of the 10 min
   gap". The three drum mics are under "Stays as it is", and the first card is "Unplug KM 184 B".
3. Tap **Done** on each of the eleven cards, and watch the drawing of the stage follow. After the
   last one, the running order along the top says that Kite Hospital are playing.
4. Tap **Finish this set**, as you would when they come off. The page moves on to "Kite Hospital →
   Dolores Tide".
5. Tap **Tin Roof Parade** in the running order. Their changeover is the late one: it takes "11 min
   40 s of the 10 min gap", which is "1 min 40 s over".
6. Tap **Save time**. The preview lists the mics and sockets that would change, and says "11 min
   40 s → 8 min, within the 10 min gap".
7. Tap **Use this patch**. Their changeover now has "2 min to spare", and no set is late.

A test in `site/src/app.tests` takes these same steps.

## The screens

Pick any set along the top, and then a screen.

- **Cards** says what stays plugged in and what moves. Each card is one thing to do, and is ticked
  with **Done**.
- **Patch** has each player's gear, socket and mix, which together make the band's *patch*. A free
  option says what time it would save or add over the day. A striped one says why it's unavailable,
  and a tap shows the smallest *swap* of other choices that frees it. A padlock keeps a choice as it
  is. **Rig backstage** has the gear set up while the band before plays, which is called *rigging*.
- **Sockets** and **Gear** show the whole day at once. In Gear, the present set's column also says
  where things are now.
- **Bands** is where she enters her own day. Each band has **Lineup**, **Name and times** and
  **Cancel**, and below them are **Add a band** and **New day**.

**Save time**, **Lock drums**, **Add fiddler** and **Dead socket** are above every screen, and Patch
has **Put back** for an input that was left out. Each of these previews a *repair* before it changes
anything. The *present set* is the first that isn't finished.

## The rules

### What must always hold

- A piece of gear is in one place during a set: on one input, backstage being rigged for the next
  band, or in the case. Everything on the page agrees on where it is now.
- A socket takes one cable, and no unfinished set uses a dead socket. Only sockets 3 to 6, 13 and 14
  supply 48V. Keyboards need two neighboring sockets in one bank of eight.
- Gear has to suit its instrument. A mix has to be within earshot, and can have only one singer.
- Following the cards turns one band's patch into exactly the next. If the plan changes halfway, the
  cards that are left start from where the cables and the gear are.
- Swaps, repairs and edits of the bands leave locked choices and finished sets alone.
- A ticked card is a record, and isn't about where its gear is now. Its words stay as they were,
  including the players' names and where it put its gear.
- A finished set keeps its ticked cards in her order, followed by those that were left. Those, and
  what was backstage while it played, don't change afterwards.
- Only three things may change a playing set's choices: her own choice in that set, which includes
  its lineup and Put back; adding or removing its fiddler; and the death of a socket that it uses.
- The day has just the bands, players and inputs that she entered. No input is left out unless she
  named it, and nothing comes back by itself.

### Cards and ticks

- "Stays as it is" has just the cables that no card picks up, ticked or not.
- The present set's cards can be ticked in any order that the stage allows. A card has no Done while
  its socket is still taken, or its gear is still plugged in elsewhere. It says what has to come out
  first, and gets its Done as soon as that has.
- Ticked cards are listed in her order. Those that are left follow from the stage as it now is, and
  the first stands out. After a tick, that card gets the focus and is brought into view.
- Only the card that she ticked last has **Not done**. A tick changes no choice, and one that's
  taken back leaves no trace in where gear is said to be.
- A wedge that nobody is on is muted, and the card that next turns it says to unmute it.
- The timings are invented, for one person working alone, and are in `rules/timing.stet`. The
  running order rounds them up to the minute.

### Where gear is

- Gear is where it was last put, so gear that was rigged is still backstage if its input is given
  something else. No edit of the bands moves gear, except by the rule for rigging.
- Rigging begins when a set starts playing. Gear to be rigged for the next band then goes backstage,
  as does any that she marks for rigging while the set plays. The last card names it, untimed, and
  taking that tick back undoes it. Until then, the page says only that it will be rigged.
- Once the band before has finished, giving a rigged input other gear also unticks its rigging,
  which isn't counted as a change. If she ticks or unticks it herself, that's taken as her word that
  the gear was backstage, or in the case.
- During a changeover, gear that the band needs may be set aside. If a change of plan leaves any
  there or backstage for nobody, the last card says to put it in the case. That isn't timed and has
  no tick, so the gear counts as lying where it was until the set is finished.

### Playing

- A set is playing from the tick that first leaves it no cards, until that tick is taken back or the
  set is finished. The running order says so.
- A present set that has no cards left and isn't playing has a button, **They're playing**, which
  acts as the last tick and is taken back like one.
- A preview that may change a playing set warns her, and the band goes on playing while she does the
  new cards. An available choice in that set is made at once, with no preview.
- Every other swap, repair or lineup works round a playing set, or is refused, naming the band. Save
  time is refused for it, and Lock drums locks its drums as they are.

### Finishing and reopening

- Finishing a set takes all its cards as done, its stray gear as put away, and the next band's gear
  as rigged. The set goes on saying which band its backstage gear was for, as that band was then
  called, even if it has been cancelled.
- The last finished set can be reopened, unless it used a socket that's now dead. Reopen doesn't ask
  first, and puts the focus on the first card that's left.
- Reopen takes the finish back if the set had cards left, no later card is ticked, and the cables
  and wedges are as the finish left them. Her ticked cards return ticked, in her order, and the rest
  follow from the stage and the gear as those left them. If the set was playing, it plays on. This
  works after a reload too.
- Otherwise the reopened set starts from where the cables are, without its ticked cards, and the
  next set's ticks are dropped. The sample day opens with its first set over, so that set has no
  finish to take back.

### Swaps and repairs

- The smallest swap changes the fewest other choices, up to four. Ties go to the plan that runs
  least late, and then to the quickest.
- A repair is built from such swaps, one displaced input at a time, so it may not be the smallest
  for the whole day. Where four changes aren't enough, that band is patched as a lineup is.
- A band is said not to fit only when no patch holds it. So the repair for a dead socket, a fiddler,
  Put back or Lock drums is previewed however many changes it takes, and only the swap for a striped
  choice has a limit. A fiddler who doesn't fit is refused.
- No repair has a change that could be taken back alone, with her request still met and no rule
  broken. Save time is exempt.

### Locks and the drums

- If a lock is in the way of a swap, a repair, a cancellation or a lineup, the page names it. That
  includes a lock on something that she removes. **Unlock and look again** previews the change with
  the locks that it would lift. They're lifted only when she accepts, and one Undo restores both the
  locks and the plan.
- A lock isn't named if lifting the others is enough, even if that makes the swap longer or saves
  less time. A long repair is offered ahead of a short one that would lift a lock. A lock isn't in
  the way of renaming or moving its player, so long as the choice can stay.
- Lock drums gives every set to come the drum mics and sockets of the set that's in view. If that
  set lacks a drum, the others have their own locked. It's refused if some band has no patch round
  the kit, and the first such band is named.
- While the drums are locked, a new drum in a lineup is locked too, on the mic and socket that it
  has in the last unfinished set with one. If no unfinished set has one, it's locked wherever it
  fits.
- If a lineup fits only with a new drum somewhere else than the locked kit has it, the page names
  the lock on the drum that it would copy. Once that's lifted, the new drum isn't locked.

### Dead sockets and inputs that are left out

- A dead socket is a fact, so it's never refused. When no patch holds a band, even with locks
  lifted, the page names the band, and asks which of its inputs to leave out, again if need be. A
  locked one has to be unlocked first, which also waits until she accepts. She then sees one
  preview, and accepts or undoes it all as one.
- An input that she names stays in if one that she names later makes room for it, and the preview
  says so.
- An input that's left out takes no gear and no socket. Its player keeps their mix, and Patch and
  Cards list it. It stays out through a new lineup, and goes if its player does.
- Until its set is finished, she can put it back through a preview, which is refused with the reason
  if there's no room. It gets the gear and socket of the smallest swap, and isn't rigged. A drum
  that's put back isn't locked.

### Bands and times

- A day has one to eight bands. She can add one at the end, and rename or retime one that isn't
  finished. A sample band keeps its style when it's renamed.
- Names have 1 to 30 characters, and spaces round them are dropped. Two bands or players may have
  the same name.
- Times run from 06:00 to 05:59 the next morning. A set ends after it starts, and starts no earlier
  than the one before ends. The first gap is 20 minutes. When she changes an end, she may move every
  later set by as much. Times never change a patch.
- A band can be cancelled through a preview, unless it's finished, is playing, has a ticked card or
  is the only one. The others keep their times. The band after loses just the rigging that's now
  impossible: gear that its new predecessor uses or, if it becomes the present set, gear that isn't
  backstage.
- A new day has one band and a bare stage. All gear is in the case, nothing is finished or locked,
  and dead sockets stay dead. Start over gives the sample day.

### Lineups

- A lineup is entered in one form, and has one preview. A player has a spot of their own, and up to
  four different inputs, or none. The guest spot is the fiddler's, and kick, snare and overhead
  belong on the riser. A player with a vocal sings, even if it's left out.
- New inputs get gear and sockets, unrigged, and new players get mixes, none of which counts as a
  change. The band is patched as a whole, with the fewest changes that let it fit, even if that's
  more than four. With many new inputs the search stops early, so its patch may not be the quickest
  of the smallest.
- A player who moves or starts singing keeps their choices, unless a rule forbids it. If two singers
  then share a mix, either of them may get another, by the usual ties.
- A lineup that doesn't fit has always run out of something, and is refused, saying what. One for a
  band with no players is accepted whenever some patch fits it without changing another set or a
  lock.

### Undo, other tabs and older saves

- Undo goes back 200 changes, until the page is reloaded or another tab changes the day.
- When another tab changes the day, any open question, preview, picker or form closes, and nothing
  comes of it. A tab that has slept through another's changes catches up at the first change that
  it's asked for, and says that it hasn't made that one.
- Saves from older versions still open. In one from before sets could be playing, a set with every
  card ticked is playing. An older save only shows that a finished set was playing if gear had gone
  backstage, and the set is then taken to have begun at its last tick.
- If an older version didn't keep a finished set's ticks, the set has only the cards that its plan
  gave it, and has no finish to take back.

## Known flaws

- The heading says "Bare stage" over plugged cables once the first band is reopened and cancelled.
- Renaming a playing band's player warns that their patch would change.
- With eight bands, the running order can break a long name inside a word.
- On eight crowded bands with many locks, a preview can take seconds.

## What's proved

A proof shows that a claim in the code holds for every input. The proofs are about the rules behind
the page, and they all stop in the same places:

- They don't cover what's drawn, worded or timed, or that a button asks for the right thing. So what
  a card says, and which changes a preview lists, are only tested.
- They say what a swap, repair or lineup may not do, and not that one is found. So it's only tested
  that a band which is said not to fit really doesn't.
- They go by what she has told the page, which doesn't include putting stray gear away.
- They don't rule out a panic, except in upgrading an old save and filling in what it lacks.

A rule that's "checked on every call" is about a search that isn't proved. What's proved is that an
answer which broke the rule would be refused. The names in brackets say where the claims are.

### The plan

- No plan has gear in two places during a set, two cables in a socket, gear without the power that
  it needs, a stereo pair across the end of a bank, or an unfinished set on a dead socket. This is
  checked on every change and on loading, and no code can get round the check (`day.stet`).
- An input or a mix has a reason against it just when it breaks a rule (`clashes.stet`). A choice
  with no reason against it is accepted, unless it's locked or finished
  (`available_choice_is_taken`).
- A padlock changes no choice, no other lock, and no lock in a finished set (`Show.set_locks`).
  Which locks Lock drums sets is only tested.

### The cards

- Between any two patches, the list of cards comes to an end, each can be done in its turn, and
  together they make exactly the second patch, wedges included. No gear or socket is used twice on
  the way, and no card pulls out a cable that's already right (`changeover.stet`, in the terms of
  `stagehand.stet`).
- A band's patch has just what was chosen for it. Its cards lead there from the band before's patch,
  or from the stage as the ticked cards have left it (`patch.stet` and `Show.cards_left`).
- "Stays as it is" lists just the cables that were there at the start, that the band wants, and that
  no ticked card has picked up. Each is on the stage, and no card that's left touches it
  (`Show.untouched`).
- Each card that's left fetches gear from where it was last put. It sets aside just what the band
  needs, and sends backstage just what's rigged for the next. The last card names any other gear
  that's out of the case and isn't wanted (`trail.stet`, `Show.steps` and `Show.strays`).
- No change of plan alters where a ticked card put or found its gear, and reopening a set moves
  none, unless it takes the finish back. Ticking or unticking Rig backstage in the present set
  corrects where that gear began. That no repair does so by itself is only tested (`Show.revised`
  and `Show.reopen`).

### Ticking, playing and finishing

- A card can be ticked just when it's left for the present set, and can be done on the stage as it
  is. The first always can (`Show.can_tick`).
- A ticked card goes after those ticked before it, and keeps the place that it gave for its gear. A
  tick changes the stage by just that card, changes no choice, and pulls out no cable that the band
  wants. Only the last tick can be taken back, which puts the stage as it was (`Show.tick` and
  `Show.untick`).
- Ticking a card and taking it straight back changes nothing that's remembered about where gear is
  (`tick_leaves_no_trace`). With changes of plan in between, that's only tested.
- A set starts playing at the tick that first leaves it no cards, or at "They're playing" if it has
  none left. It stops when that's taken back, or a set is finished or reopened, and plays on if its
  own finish is taken back. No change of plan or lock starts or stops it (the files in `show/`).
- While a set plays, all that's to be rigged is backstage, unless it's still plugged in. Nothing
  else is carried there, except by its own card (`Show.place_of` and `playing.stet`).
- Only the present set can be finished. Only the last finished one can be reopened, and just when it
  used no socket that's now dead (`Show.finish` and `Show.reopen`).
- Reopen gives back a set's ticks, stage and gear just when it was finished with cards left, no
  later card is ticked, and the stage is as the finish left it (`Show.reopen`). Finishing early and
  reopening at once leaves them, and the plan, as they were (`early_finish_leaves_no_trace`).
- A finished set keeps its ticked cards, those that were left, and the plan of where gear was while
  it played. No choice, swap or repair changes them, nor does finishing or reopening a later set
  (`Show.has_same_past`).

### Choices, swaps and repairs

These are checked on every call (`Show.revised` and `news.stet`). They don't bind Undo, Redo, Start
over or New day, which replace the whole day, locks and all.

- None changes anything that's locked or in a finished set, or touches the running order. "Unlock
  and look again" lifts its locks before this check, and that it lifts no others is only tested.
- None adds or drops a player or an input, changes an instrument, or changes which sockets are dead,
  except as she asked. An input is left out only if she names it, and comes back only if she puts it
  back.
- A playing set keeps its cables and wedges, unless she chooses in that set, its fiddler comes or
  goes, or a socket that it uses dies.
- None gives the present band other gear and calls it rigged.

Accepting a preview gives just the plan that the preview was made from, and a finished set's lock is
never said to be in the way (`answer` in `request.stet`).

### Her own bands

- Every day has one to eight bands, whose sets end after they start and don't overlap. A band is
  added or retimed just when it isn't finished and its times fit, and no choice changes. If she
  asks, later sets move by as much as its end. Otherwise no other band changes (`timetable.stet` and
  `Show.with_bands`). Reading what she types is only tested.
- A band is cancelled just when it isn't finished, playing, ticked or the only one, and no lock is
  in the way. The others keep their times, players and choices, but for rigging that's now
  impossible (`Show.without_band`).
- After a lineup, the band has just the players and inputs that she entered, each player on a spot
  of their own. Every other band and the fiddler keep their players and instruments, though their
  choices may change. Nothing is newly left out. Locked choices, finished sets and another band
  that's playing are left alone. This is checked on every call (`Show.with_lineup`).
- None of those three edits changes a ticked card, the stage or a finished set, or starts or stops a
  set playing. None moves gear, but for what's to be rigged behind a set that's playing
  (`Show.carries_on_from`). No edit, choice or repair changes the names that a card was ticked with.
- A new day has just its band, a bare stage, all gear in the case and the same dead sockets
  (`Show.new_day`).

## What's only tested

### The searches

- Tests check that a swap or a repair is found, and makes the change that was asked for, and none
  that could be taken back. They also check that every socket can be marked dead.
- A dead socket, a fiddler, Put back and Lock drums should be refused just when no patch holds a
  band, with the right band named. Each answer on 300 cramped days, and in the random days below, is
  compared with a plain search for a patch (`room_model.tests`).
- A swap should be the smallest, and the quickest of those. Every gear, socket, rigging and mix
  option is compared with an exhaustive search of up to four changes (`swap_model.tests`). That's
  done for every band as the day opens and partway through its changeover, for four that are playing
  and the band after each, for the last band with dead sockets and a fiddler, and for three bands
  with locks as well (`short_swaps.tests`).
- A lineup should be accepted when it fits. The test for room is compared with trying every patch,
  for up to five inputs (`shortage.tests`), and bands that are emptied on drawn days get their
  lineups back with nothing else changed. For one or two new inputs and up to two changes, the patch
  is compared with an exhaustive search, for size and for time (`lining_up.tests`).
- Tests check that new inputs aren't rigged, that new drums are locked with the kit, that a player
  who moves keeps their choices, and that a refusal names what ran out.
- They check that each reason is the right one, that lifting the locks that are named is enough, and
  that none of those could be kept.

### The page

- Page tests cover what's drawn and worded, and that each button asks the rules for the right thing.
  They read back the cards, times, previews, sheets and drawing, and mute the wedges as the cards
  say. They check that the screens agree on where gear is, that backing out lifts no lock, that the
  focus stays in view, and that the largest day fits a tablet either way up.
- Tests check that ticking in any order comes to an end, that a card which has to wait names the
  cables in its way, and that a double tap ticks one card.
- They check that each dialog closes when another tab changes the day. The compiler checks that
  every question is asked through the one function that closes it (`dialogs.confirm`).
- The tables of what suits what and which wedge reaches where are only tested, as are the time
  estimates, Undo, saving, and what an older save is read as.

### Whole days

The tests in `rules/whole_day/` check that it all works together. They play random days of choosing,
repairing, ticking in any order, unticking, finishing, reopening and editing bands, against a plain
model of the stage box, the wedges and the unplugged gear. Each swap is compared with the exhaustive
search.

### Only tried by hand

- A save outlasts a killed browser.
- A lineup's preview comes within a second. On some 5,000 drawn lineups for eight crowded bands, the
  slowest search took 0.15 s in Chromium, on a desktop machine.

## The code

The program is in `site/src`.

| Where | What's there |
|-|-|
| `rules/` | The rules know nothing of the page. A `Plan` holds every choice, and a `Day` is a plan that keeps the rules. |
| `rules/show.stet` | A `Show` is the day and how far it has got. Its parts in `rules/show/` each have one job, and `saves.stet` has every saved format. |
| `rules/requests/` | `request.stet` answers whatever she previews, through `repairs.stet`, `lining_up.stet` or `cancelling.stet`. |
| `rules/search/` | The searches propose plans, which the show then checks. |
| `words/` | These turn the rules' answers into text. |
| `views/` | These draw the page, and move the focus. |
| `state.stet` | It keeps the show, saves it, and has Undo. |
| `dialogs.stet` | It keeps what's open over the page. |

Each search answers one question.

| Search | Its question |
|-|-|
| `short_swaps.stet` | Which swaps of up to four choices clear this clash? |
| `shortage.stet` | Can these inputs all be patched at once, and if not, what runs out? |
| `fewest_changes.stet` | Which of a band's choices have to change for it to fit? |
| `quickest_patch.stet` | Of the patches that change just those, which is the quickest? |
| `band_repair.stet` | How is one band repaired? It tries short swaps, and falls back on the quickest patch. |

The rules' tests are beside the code that they test, and the page's are filed by subject. Each kind
shares its steps through a `helpers.tests`. The spec functions in `stagehand.stet` and the slow
models in the tests are written apart from the code that they check, and have to stay so, or one
slip would change both.

The dialogs, tabs, toasts, tooltips, shortcuts, icons, tables, Undo and the field for a player's
inputs are Stet's own parts, over the starter's look. These parts were left out:

- Menus and combobox aren't used for gear, sockets and mixes, because the options need to be large
  and all in view, with their reasons, and laid out like the stage box.
- extra/zoomable and extra/panes aren't used, because the stage fits at one size, and a stray finger
  shouldn't move it.
- extra/sortable isn't used, because the running order goes by the times, and the cards go by her
  ticks and then by what's worked out.
- extra/diff_view isn't used, because a preview compares choices, and that compares text.
