# Changeover

A page for the sound engineer of a small outdoor stage, with up to eight bands and a few minutes
between them. It shows which cables have to move between sets, and whether there's time. It's made
for a tablet in the sun, has no server, and saves in the browser. It's written in Stet, whose pages
are experimental, and it has only been tried in Chromium.

    stet run --watch    # serves it at http://127.0.0.1:8080, and needs Node 22.15 or later
    stet test           # runs the tests, some of them in Chromium
    stet prove          # proves the claims
    stet release        # writes the site to site/dist

## Using it

The page opens on a sample day, as the first band comes off. Pick any set along the top.

- **Cards** says what stays plugged in and what moves. Tap **Done** on each card, from the top or
  as she gets to it, and the drawing of the stage follows. When the band comes off, **Finish this
  set**.
- **Patch** has each player's mic or direct box, socket and monitor mix. A free option says what
  time it would save or add over the day. A striped one says why it's unavailable, and a tap shows
  the smallest swap that frees it. The padlock keeps a choice as it is, and an input that's left out
  has **Put back**.
- **Sockets** and **Gear** show the whole day at once. In Gear, the present set's column also says
  where things are now.
- **Bands** is where she enters her own day. Each band has **Lineup**, **Name and times** and
  **Cancel**, and below them are **Add a band** and **New day**.
- **Save time**, **Lock drums**, **Add fiddler** and **Dead socket** each preview their changes
  first. The brass band's changeover runs late, so try them on that.

Undo goes back 200 changes, until the page is reloaded or another tab changes the day. That also
closes any open question, preview, picker or form, and nothing comes of it. A tab that has slept
through another's changes catches up at the first change that it's asked for, and says that it
hasn't made that one.

## The rules

- A piece of gear is in one place during a set: on one input, backstage being rigged for the next
  band, or in the case. A socket takes one cable.
- Only sockets 3 to 6, 13 and 14 supply 48V. Keyboards need two neighboring sockets in one bank of
  eight. No unfinished set uses a dead socket.
- Gear has to suit its instrument. A mix has to be within earshot, and can have only one singer.
- Following the cards turns one band's patch into exactly the next. If the plan changes halfway, the
  remaining cards start from where the cables and the gear are. A ticked card goes on saying where
  it put its gear, and gear that was rigged is still backstage if its input is given something else.
- The present set's cards can be ticked in any order that the stage allows. The ticked ones are
  listed in her order, which a finished set keeps. Those that are left follow from the stage as it
  now is, and the first stands out. Only the card that she ticked last has **Not done**. A tick
  changes no choice, and one that's taken back leaves no trace in where gear is said to be.
- During a changeover, gear that the band needs may be set aside. If a change of plan leaves any
  there or backstage for nobody, the last card says to put it in the case, which isn't timed. That
  has no tick, so the gear counts as lying where it was until the set is finished.
- A wedge that nobody is on is muted, and the card that next turns it says to unmute it.
- "Stays as it is" has just the cables that no card picks up, ticked or not.
- A set is **playing** from the tick that first leaves it no cards, until that tick is taken back or
  the set is finished. The running order says so. In an older save, a set with every card ticked is
  playing. A present set that has no cards left and isn't playing has a button, **They're playing**,
  which acts as the last tick and is taken back like one.
- Rigging begins when a set starts playing. Gear to be rigged for the next band then goes backstage,
  as does any that she marks for rigging while it plays. The last card names it, untimed, and taking
  that tick back undoes it. Until then, gear is where it was last put, and the page says only that
  it will be rigged. Everything on the page agrees on where each piece of gear is now.
- Only three things may change a playing set's choices: her own choice in that set, which includes
  its lineup, adding or removing its fiddler, and the death of a socket that it uses. Their previews
  warn that the band is playing, and it goes on playing while she does the new cards. Every other
  swap, repair or lineup works round it, or is refused, naming the band. Lock drums locks its drums
  as they are.
- A finished set keeps its ticked cards as they were, followed by those that were left. Those, and
  what was backstage while it played, don't change afterwards.
- The last finished set can be reopened, unless it used a socket that's now dead. Reopen doesn't ask
  first. If the set was finished with cards left, and no later card has changed the stage, Reopen
  takes the finish back: her ticked cards return ticked, in her order, and the rest follow from the
  stage and the gear as those left them. That works after a reload too. Otherwise the set starts
  from where the cables are, without its ticked cards, and the next set's ticks are dropped.
- Swaps and repairs leave locked choices and finished sets alone. If a lock is in the way, the page
  names it, and "Unlock and look again" previews the repair with the locks that it would lift.
  They're lifted only when she accepts, and one Undo restores both locks and plan. A lock isn't
  named if lifting the others is enough, even if that makes the swap longer or saves less time.
- No repair has a change that could be taken back alone, with her request still met and no rule
  broken. Save time is exempt.
- A band is said not to fit only when no patch holds it. So the repair for a dead socket, a fiddler,
  Put back or Lock drums is previewed however many changes it takes. Only the swap for a striped
  choice has a limit, of four.
- A dead socket is a fact. When no patch holds a band, even with locks lifted, the page names it,
  and asks which of its inputs to leave out, again if need be. A locked one has to be unlocked
  first. She then sees one preview, and accepts or undoes it all as one. A fiddler who doesn't fit
  is refused. So is Lock drums if some band has no patch round the kit, naming the first such band.
- No input is left out unless she named it. It then takes no gear and no socket, its player keeps
  their mix, and Patch and Cards list it. Nothing comes back by itself. Until its set is finished,
  she can put it back through a preview, which counts as her own choice, and is refused with the
  reason if there's no room. A drum that's put back isn't locked.
- A day has one to eight bands. She can add one at the end, and rename or retime one that isn't
  finished. Names have 1 to 30 characters, and times run from 06:00 to 05:59 next morning. A set
  ends after it starts, and starts no earlier than the one before ends. The first gap is 20 minutes.
  When she changes an end, she may move every later set by as much. Times never change a patch.
- A band can be cancelled through a preview, unless it's finished, playing, has a ticked card or is
  the only one. The others keep their times. The band after loses just the rigging that's now
  impossible: gear that its new predecessor uses or, if it becomes the present set, that isn't
  backstage.
- A lineup is entered in one form, and has one preview. A player has a spot of their own, and up to
  four different inputs. The guest spot is the fiddler's, and kick, snare and overhead belong on the
  riser. A player with a vocal sings, even if it's left out. A left-out input stays out, and goes if
  its player does.
- New inputs get gear and sockets, unrigged, and new players get mixes, by the smallest swap, in
  which they don't count as changes. A player who moves or starts singing keeps their choices,
  unless a rule forbids it. While the drums are locked, a new drum is locked too, on the mic and
  socket that it has in the last unfinished set with one.
- A lineup that doesn't fit is refused, saying what ran out. One for a band with no players is
  accepted whenever some patch fits it without changing another set or a lock.
- Locks in the way of a cancellation or a lineup, including on what she removes, are named and
  lifted as for a repair.
- The day has just the bands, players and inputs that she entered. No edit changes a finished set or
  a ticked card, whose words stay as they were, names included. None moves gear, except by the rules
  for rigging.
- A new day has one band and a bare stage. All gear is in the case, nothing is finished or locked,
  and dead sockets stay dead. Start over gives the sample day.

Where the brief and the tickets were silent:

- A card has no Done while its socket is still taken, or its gear is still plugged in elsewhere,
  since a socket takes one cable and gear is in one place. It says what has to come out first, and
  gets its Done as soon as that has.
- After any tick, the focus goes to the first card that's left, which is brought into view.
- The smallest swap changes the fewest other choices, up to four. Ties go to the plan that runs
  least late, and then to the quickest. A repair is built from such swaps, one displaced input at a
  time, so it may not be the smallest for the whole day. Where four changes aren't enough, that band
  is patched as a lineup is. A long repair is offered ahead of a short one that would lift a lock.
- Once the band before has finished, giving a rigged input other gear also unticks its rigging,
  which isn't counted as a change. Ticking or unticking it herself is then taken as her word that
  the gear was backstage, or in the case.
- Finishing a set takes all its cards as done, its stray gear as put away, and the next band's as
  rigged.
- Locking the drums gives every set to come the drum mics and sockets of the set that's in view. If
  that set lacks a drum, the others have their own locked.
- Her own available choice in a playing set is made at once, with no preview. Save time is refused.
- An input that she names stays in if one that she names later makes room for it, and the preview
  says so. Unlocking one to leave it out also waits until she accepts.
- An input that's put back gets the gear and socket of the smallest swap, and isn't rigged.
- A ticked card's words are a record, and aren't about where its gear is now.
- For Reopen, no later card has changed the stage if none is ticked, and the cables and wedges are
  as the finish left them. A set whose finish is taken back plays on if it was playing. An older
  save only shows that it was if gear had gone backstage, and it's then taken to have begun at its
  last tick. The sample day opens with its first set over, so that has no finish to take back, and
  nor has a set whose ticks an older version didn't keep.
- After Reopen, the focus goes to the first card that's left.
- A lineup is patched as a whole, and changes the fewest choices that let it fit, even if that's
  more than four. One that doesn't fit has always run out of something. With many new inputs, the
  search stops early, so its patch may not be the quickest of the smallest.
- When a player moves or starts singing and so shares a mix with a singer, either of them may get
  another, by the usual ties.
- A lock isn't in the way of renaming or moving its player, so long as the choice can stay.
- If a lineup fits only with a new drum somewhere else than the locked kit has it, the page names
  the lock on the drum that it would copy. Once that's lifted, the new drum isn't locked. A new drum
  that no unfinished set has is locked wherever it fits.
- Two bands or players may have the same name, and a player may have no inputs. Spaces round a name
  are dropped. A sample band keeps its style when it's renamed.
- A finished set goes on saying which band its backstage gear was for, as that band was then called,
  even if it has been cancelled.
- The timings are invented, for one person working alone, and are in `rules/timing.stet`. The
  running order rounds them up to the minute.

## What's proved

The proofs are about the rules behind the page, and they all stop in the same places:

- They don't cover what's drawn, worded or timed, or that a button asks for the right thing. So what
  a card says, and which changes a preview lists, are only tested.
- They say what a swap, repair or lineup may not do, and not that one is found. So it's only tested
  that a band which is said not to fit really doesn't.
- They go by what she has told the page. Putting stray gear away has no tick, so that gear counts as
  lying where it was until the set is finished.
- They don't rule out a panic, except in upgrading an old save.

A rule that's "checked on every call" is about a search that isn't proved. What's proved is that an
answer which broke the rule would be refused.

**The plan**

- No plan has gear in two places during a set, two cables in a socket, gear without the power that
  it needs, a stereo pair across the end of a bank, or an unfinished set on a dead socket. This is
  checked on every change and on loading, and no code can get round the check (`day.stet`).
- An input or a mix has a reason against it just when it breaks a rule (`clashes.stet`). A choice
  with no reason against it is accepted, unless it's locked or finished
  (`available_choice_is_taken`).
- A padlock changes no choice, no other lock, and no lock in a finished set (`Show.set_locks`).
  Which locks Lock drums sets is only tested.

**The cards**

- Between any two patches, the list of cards comes to an end, each can be done in its turn, and
  together they make exactly the second patch, wedges included. No gear or socket is used twice on
  the way, and no card pulls out a cable that's already right (`changeover.stet`, in the terms of
  `stagehand.stet`).
- A band's patch has just what was chosen for it. Its cards lead there from the band before's patch,
  or from the stage as the ticked cards have left it (`patch.stet` and `Show.cards_left`).
- "Stays as it is" lists just the cables that were there at the start, that the band wants, and that
  no ticked card has picked up. Each is on the stage, and no card that's left touches it
  (`Show.untouched`).
- Each card that's left fetches gear from where it was last put. It sets aside just what the band
  needs, and sends backstage just what's rigged for the next. The last card names any other gear
  that's out of the case and isn't wanted (`trail.stet`, `Show.steps` and `Show.strays`).
- No change of plan alters where a ticked card put or found its gear, and reopening a set moves
  none, unless it takes the finish back. Ticking or unticking Rig backstage in the present set
  corrects where that gear began. That no repair does so by itself is only tested (`Show.revised`
  and `Show.reopen`).

**Ticking, playing and finishing**

- A card can be ticked just when it's left for the present set, and can be done on the stage as it
  is. The first always can (`Show.can_tick`).
- A ticked card goes after those ticked before it, and keeps the place that it gave for its gear. A
  tick changes the stage by just that card, changes no choice, and pulls out no cable that the band
  wants. Only the last tick can be taken back, which puts the stage as it was (`Show.tick` and
  `Show.untick`).
- Ticking a card and taking it straight back changes nothing that's remembered about where gear is
  (`tick_leaves_no_trace`). With changes of plan in between, that's only tested.
- A set starts playing at the tick that first leaves it no cards, or at "They're playing" if it has
  none left. It stops when that's taken back, or a set is finished or reopened, and plays on if its
  own finish is taken back. No change of plan or lock starts or stops it (`show.stet`).
- While a set plays, all that's to be rigged is backstage, unless it's still plugged in. Nothing
  else is carried there, except by its own card (`Show.place_of` and `playing.stet`).
- Only the present set can be finished. Only the last finished one can be reopened, and just when it
  used no socket that's now dead (`Show.finish` and `Show.reopen`).
- Reopen gives back a set's ticks, stage and gear just when it was finished with cards left, no
  later card is ticked, and the stage is as the finish left it (`Show.reopen`). Finishing early and
  reopening at once leaves them, and the plan, as they were (`early_finish_leaves_no_trace`).
- A finished set keeps its ticked cards, those that were left, and the plan of where gear was while
  it played. No choice, swap or repair changes them, nor does finishing or reopening a later set
  (`Show.has_same_past`). A set that an older version finished has only the cards that its plan gave
  it.

**Choices, swaps and repairs**

These are checked on every call (`Show.revised` and `news.stet`). They don't bind Undo, Redo, Start
over or New day, which replace the whole day, locks and all.

- None changes anything that's locked or in a finished set, or touches the running order. "Unlock
  and look again" lifts its locks before this check, and that it lifts no others is only tested.
- None adds or drops a player or an input, changes an instrument, or changes which sockets are dead,
  except as she asked. An input is left out only if she names it, and comes back only if she puts it
  back.
- A playing set keeps its cables and wedges, unless she chooses in that set, its fiddler comes or
  goes, or a socket that it uses dies.
- None gives the present band other gear and calls it rigged.

Accepting a preview gives just the plan that the preview was made from, and a finished set's lock is
never said to be in the way (`answer`).

**Her own bands**

- Every day has one to eight bands, whose sets end after they start and don't overlap. A band is
  added or retimed just when it isn't finished and its times fit, and no choice changes. If she
  asks, later sets move by as much as its end. Otherwise no other band changes (`timetable.stet` and
  `Show.with_bands`). Reading what she types is only tested.
- A band is cancelled just when it isn't finished, playing, ticked or the only one, and no lock is
  in the way. The others keep their times, players and choices, but for rigging that's now
  impossible (`Show.without_band`).
- After a lineup, the band has just the players and inputs that she entered, each player on a spot
  of their own. Every other band and the fiddler keep their players and instruments, though their
  choices may change. Nothing is newly left out. Locked choices, finished sets and another band
  that's playing are left alone. This is checked on every call (`Show.with_lineup`).
- None of those three edits changes a ticked card, the stage or a finished set, or starts or stops a
  set playing. None moves gear, but for what's to be rigged behind a set that's playing
  (`Show.carries_on_from`). No edit, choice or repair changes the names that a card was ticked with.
- A new day has just its band, a bare stage, all gear in the case and the same dead sockets
  (`Show.new_day`).

## What's only tested

- That a swap or a repair is found, and makes the change that was asked for, and none that could be
  taken back. That every socket can be marked dead.
- That a dead socket, a fiddler, Put back and Lock drums are refused just when no patch holds a
  band, and that the right band is named. Each answer on 300 cramped days, and in the random days
  below, is compared with a plain search for a patch (`room_model.tests`).
- That a swap is the smallest, and the quickest of those. Every gear, socket, rigging and mix option
  is compared with an exhaustive search of up to four changes (`swap_model.tests`). That's done for
  every band as the day opens and partway through its changeover, for four that are playing and the
  band after each, for the last band with dead sockets and a fiddler, and for three bands with locks
  as well (`search.tests`).
- That a lineup is accepted when it fits. The test for room is compared with trying every patch, for
  up to five inputs (`room.tests`), and bands that are emptied on drawn days get their lineups back
  with nothing else changed. For one or two new inputs and up to two changes, the patch is compared
  with an exhaustive search, for size and for time (`lining_up.tests`).
- That new inputs aren't rigged, that new drums are locked with the kit, that a player who moves
  keeps their choices, and that a refusal names what ran out.
- That a lineup's preview comes within a second has only been measured by hand. On some 5,000 drawn
  lineups for eight crowded bands, the slowest search took 0.15 s in Chromium, on a desktop machine.
- That each reason is the right one, that lifting the locks that are named is enough, and that none
  of them could be kept.
- The tables of what suits what and which wedge reaches where, the time estimates, saving, loading
  older saves, and Undo. That a save outlasts a killed browser has only been tried by hand.
- All that's drawn and worded, and that each button asks the rules for the right thing. Page tests
  read back the cards, times, previews, sheets and drawing, and mute the wedges as the cards say.
  They check that the screens agree on where gear is, that backing out lifts no lock, that the focus
  stays in view, and that the largest day fits a tablet either way up.
- That ticking in any order comes to an end, that a card which has to wait names the cables in its
  way, and that a double tap ticks one card.
- That each dialog closes when another tab changes the day. The compiler checks that every question
  is asked through the one function that closes it (`state.confirm`).
- That it all works together. `whole_day.tests` plays random days of choosing, repairing, ticking in
  any order, unticking, finishing, reopening and editing bands against a plain model of the stage
  box, the wedges and the unplugged gear, and compares each swap with the exhaustive search.

## The code

In site/src, `rules/` has the rules and searches, and knows nothing of the page. `words/` turns
their answers into text, `views/` draws them, and `state.stet` has all that changes. A lineup has a
search of its own: `room.stet` says whether inputs fit, `fitting.stet` finds the fewest changes that
make them fit, and `lining_up.stet` picks the patch. A repair goes through `making_room.stet`, which
falls back on that search when the short swaps of `search.stet` aren't enough.

The dialogs, tabs, toasts, tooltips, shortcuts, icons, tables, Undo and the field for a player's
inputs are Stet's own parts, over the starter's look. These were left out:

- menus and combobox for gear, sockets and mixes, because the options need to be large and all in
  view, with their reasons, and laid out like the stage box.
- extra/zoomable and extra/panes, because the stage fits at one size, and a stray finger shouldn't
  move it.
- extra/sortable, because the running order goes by the times, and the cards go by her ticks and
  then by what's worked out.
- extra/diff_view, because a preview compares choices, and that compares text.
