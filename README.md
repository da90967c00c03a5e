# The Turning Field Plan

This is a puzzle for the browser, about crop rotation. A farmer owns one square planting plan, and
gives it a quarter turn clockwise every spring. You fit beds of beans, wheat, roots and clover into
the square so that every patch of soil gets a healthy sequence of crops over four years. There are
twelve fields, a field of the day, and as many made-up "wild" fields as you like.

## The crop rules

| Rule | What it says |
|-|-|
| Bean blight | Beans follow only wheat or roots. |
| Hungry wheat | Wheat follows only beans or clover. |
| Wireworm | Roots follow only beans or wheat. |
| Easy clover | Clover follows anything, even itself. |
| Marsh rot | A marsh is wet every year, and is too wet for roots. |
| Flood water | A flood comes in one year of the four, and drowns wheat and roots. |

The years go round, so year 1 follows year 4. Water stays where it is while the plan turns. Beds can
be turned but not flipped, and staked beds can't be moved. When the square is full, you play the
seasons, and you win the field if no harvest fails.

## Run it, and win the first field

The page is written in Stet, with HTML and SVG. Stet's pages are experimental, and this one has only
been tried in Chromium. With Stet and Node 22.15 or later, run this in the project's folder:

    stet run --watch

Open http://127.0.0.1:8080/?field=1. The clover is staked in the top left quarter, and the other
three beds are in the shed. Patches are named by column and row, so A3 is just under the clover.

1. Try a mistake first. Click the beans in the shed, and then A3. The report says "Bean blight: the
   beans at A3 follow the staked clover at A1, 16 harvests". That's because the bottom left quarter
   turns onto the clover's soil next spring. Click "Undo".
2. Click the wheat, and then A3. Wheat may follow clover.
3. Click the roots, and then C3.
4. Click the beans, and then C1. The plan is now full:

            A       B       C      D
       1  clover  clover  beans  beans
       2  clover  clover  beans  beans
       3  wheat   wheat   roots  roots
       4  wheat   wheat   roots  roots

5. Click "Play the seasons". Patch A1 grows clover, wheat, roots and beans in turn. The page says
   "Harvest home!", and the report says "All 64 harvests came in."

You can also drag a bed. To turn one, click it again in the shed, right-click or press R. "How to
play" on the page lists the other keys. If you're stuck, ask for a hint, but you only earn a field's
star by winning it before you've ever had a hint there.

## What's proved, and what's only tested

The rules of the puzzle are proved: how the plan turns, which moves are allowed, which harvests fail
and why, and that only a healthy plan wins. The page round them is only tested, and that includes
all that it draws and says, and which move a click or a key asks for. To check both, run this:

    stet prove --thorough && stet test --thorough --scripts

### Proved

No proof covers a call that panics, as it would on a number that overflows.

- **The plan.** No beds overlap, cross the fence or are planted twice. After any move, hint, undo or
  reload, the staked beds are in place, and every bed is one of the field's own, never flipped.
- **Turning.** Year 1 has the plan as it's drawn, each spring turns it a quarter clockwise, and the
  fourth turn brings it home. A patch has a crop just when a bed is turned onto it, and in a full
  plan it has exactly one in each year.
- **Moves.** A move is refused just if the bed is staked, would land on a staked bed or would cross
  the fence, and then nothing changes. Otherwise just the beds under the new one leave, and just
  those are listed as leaving, in order. None is listed if it would cross the fence or land on the
  stakes. An aimed bed covers the chosen patch, goes where there's room if it can do both, and is
  the very bed that its move plants.
- **Failures.** The crop rules are as in the table. The list of failures has every broken rule, on
  every patch and in every year, and nothing else. Each comes once, with its true patch, year, crops
  and rule, by year and then in reading order, with a bad succession before wet ground.
- **Harvests.** Given that list, the failed patches, the losses and the yields are right. In a full
  plan they add up to four harvests a patch, and the plan is healthy just when none is lost. Only a
  full plan is reaped, and its harvests count for no other. A healthy plan never grows anything but
  clover twice running on a patch, never has roots on wet ground, and never follows year 4's roots
  with wheat in year 1.
- **Mistakes.** Each failure that the report is given is in exactly one mistake, which has just the
  failures of its own beds and rule, and just their water. The one with the most comes first. A bed
  that's blamed was really there and broke that rule. The patch that names a bed is its first.
- **Crosses.** A bare patch's reasons are just those under "Crosses" below, each once and in that
  order, and it's crossed out just if it has one. Whatever bed a cross blames is still planted after
  the move to that patch.
- **Wins.** Only the step that ends the seasons can record a win. It does so just if the plan is
  healthy, under that plan's own field, with a star just if no hint had been recorded there. Saving
  a plan or a hint changes no win or star. A win that was written in the storage by hand is believed.
- **Saves.** A plan that's rebuilt from its saved beds has just the beds that it had, in place.
  Whatever is read, it has the staked beds and nothing else that wasn't saved, and leaves a bed out
  only if that's unknown, is planted already or has no room. Merging after a full storage keeps just
  the hints, wins and stars of both tabs, any plan that another tab has changed, and otherwise this
  tab's plan.
- **The list of fields.** It has just the wild and daily fields with a saved bed or a win, once
  each, and the latest to change first. Saving a changed plan makes it the latest that the tab knows
  of, and saving the same plan, a hint or a win changes no time. A card is given just the patches
  that are ever wet, and a year's small plan just those that are wet in that year.
- **Hints.** A hint adds a bed, or takes up one that isn't staked, and changes no other. A patch
  that it says had no other way is one of its bed's.
- **Wild fields.** Making one always ends, and gives the size that was asked for. That rests on a
  limit of 10,000 tries for a good mix of crops, after which it would panic.

### Checked as the page runs

- The solver's search isn't proved, so its answer is checked on every call. From that, it's proved
  that some healthy plan has the bed that a hint adds and all of yours, where they are, and that a
  hint calls your plan healthy only if it is. A hint would panic if the search found no answer even
  from the staked beds alone.
- As a field is made, it's checked that its staked beds don't overlap.

### Only tested

- **Fields.** A field's beds, stakes and water are those of its picture. The twelve can be won with
  all of their beds, and so can wild ones of all four sizes. At least one try in 100 gives a good
  mix, so no seed is expected to reach the limit.
- **Addresses.** An address opens the puzzle that it always has. addresses.tests pins the twelve
  fields, over 200 wild and daily ones, and a plan that the first version saved. Links and saves
  depend on those pins, so don't update them to suit a change.
- **Hints.** The solver misses no answer, going by trying everything on small fields, empty and
  begun. Hints lead to a win with the beds in your shed, and take up the first bed that led to a
  dead end. Their reasons and counts of ways are compared with trying every place for every bed.
- **Sliding.** A bed faces as it's held and slides the least, and one with no room slides inside the
  fence and isn't refused. That's compared with trying every place, on wild fields of every size.
- **Landing.** A bed lands where it's shown, and only the marked beds leave, after random mixes of
  mouse and keys, and in drags that a key or a second finger disturbs. Random presses that stay in
  the shed are compared with still taps.
- **Warnings.** The crosses mark just the soil where a crop would cost a harvest, and their reasons
  are the failures that it would add there. Tests also cover which years are held back, a mistake's
  cost, ties, rows and marks, when it's let go, and that reading one saves nothing.
- **The seasons.** A win is asked for just when they've been played or skipped. Lifting a bed or
  changing the plan stops them, only a healthy plan is celebrated, a chosen mistake's bed is still
  where it was, and the plan on the screen is the one that's saved or waiting for room. Those four
  are `tested claim`s, checked after every event of every page test, including random sessions.
- **Saving.** Each hint is recorded, and beds come back through JSON and the storage in their order.
  A tab never writes over a save that it hasn't heard of. When it merges and saves, and what it
  takes to have been stored before, are compared with a plain model in random two-tab sessions.
- **Layout.** The field keeps its shape in 63 windows from 180 × 100 up and at font sizes from 9 to
  72, and a click chooses the patch that's drawn under it. A chosen mistake and the whole field are
  seen together at eleven sizes from 320 × 480 up. A remark can be read on six phones, scrolled to
  three places. Neither of them moves the field.
- **The rest of the page.** Tests read back its words, including those for the rules, and its
  drawings, marks, histories and cards. They cover dragging, touch, keys and Undo, and follow the
  example above. The example in "How to play" is healthy, and answers none of the twelve.

The animations and the colors have no tests. The labels for screen readers are tested, but no real
screen reader has been tried. Speed was timed by hand: pointing at crosses on a 7 × 7 took under
10 ms a move, and the list of fields opened in about 0.2 s with 1,000 such fields saved.

## The page's rules in full

A bed is named by its crop and its first patch in reading order, in the year that's showing, as in
"the staked clover at A1". You can look at any year, and plant in it too.

### Moving beds

- Drag a bed, or choose it and then a patch. Dashed outlines show the three other places that it
  will visit. With an empty hand, choosing a patch shows its history, and choosing it again picks up
  its bed.
- A bed that's dragged off the field goes to the shed. A press that begins in the shed and never
  reaches the field changes no plan. It's a tap if it ends on its own bed, and otherwise leaves
  your hand empty.
- Enter plants the bed in hand just where it's shown, whether the mouse or the keys pointed last,
  and so does Space on a patch. If it isn't shown, they change no plan. Enter still presses a button
  that has the focus, except the shed's button for a bed that's being shown on the field.
- A bed that has room on the chosen patch, by sliding or not, lands there, and nothing else moves.
  Otherwise it slides only as far as it must to be inside the fence while it covers that patch, and
  each bed that it lands on goes to the shed, whole. That's one move, and one Undo.
- A bed is refused if it can't cover the patch inside the fence as it faces, or if it would land on
  a staked bed. It then stays in hand, and nothing moves. It slides no further to miss the stakes,
  but of two equal slides it takes one that does.
- Until you let go, each bed that would leave is faded, outlined and tagged, as in "Wheat to shed",
  even with "Warn me" off. A screen reader hears their names with the patch. Such a bed has no red
  signs, and a screen reader isn't told that it fails, but the report counts it until you plant.
- Afterwards the shed names the beds that left, in the reading order of their first patches.

### Failures and mistakes

The step from year 4 is judged in year 1's harvest. A crop that fails still counts as that year's
crop for the one that follows. "Warn me" shows trouble as you plant. With it off, there are no
crosses, and a year's failures are held back until its harvest.

The report lists mistakes. A mistake is one bed wrongly following one bed, which may be itself, or
one bed breaking one water rule. It has all the failures that come of that and aren't held back.

- Each gives its rule, its beds and how many harvests it costs. A patch that breaks two rules in one
  year is listed in both mistakes, and loses one harvest in the totals.
- The costliest comes first. Ties go by their first failures: by year, then in reading order.
- Choosing one shows its rule's wording and a row for each failure. On the field, the bed that fails
  gets a solid outline and the tag "Fails", the bed that it follows gets a dotted one and "Before",
  and the water to blame gets a ring. The rest is shaded, and a red sign is dimmed unless this
  mistake fails that patch in the year that's showing.
- It stays chosen in other years. Choosing it again, taking a bed in hand, changing the plan or the
  field, or playing the seasons lets it go. Turning "Warn me" off only hides it with its failures.

### Crosses

A cross marks a bare patch where the crop in hand would cost a harvest. It judges the crop on that
one patch, and not on the others that the bed would cover. It leaves out each bed that choosing that
patch would send to the shed, with the bed held as it is. If the move would be refused, none leaves.

Point at a cross, by mouse, keys or a dragging finger, and it says why. It gives the bed that the
crop can't follow (or itself, on the middle patch), then the bed that can't follow the crop, and
then each patch and year of water that the crop can't stand, by year. A screen reader hears these
reasons with the patch.

### Hints

A hint plants one bed, or takes up the first one that led to a dead end. Nothing but a hint costs
the star. It gives its reason even with "Warn me" off, and counts all four years. A *way* to cover a
bare patch is a place for one unplanted bed that has room and adds no failure. The same crop on the
same patches is one way.

- When it plants a bed, it names the first of its patches that had no other way, if there is one.
- When it takes one up, it considers just that bed, the staked ones and those planted before it. It
  gives their first mistake, or else the first bare patch with no way, or else says only that the
  bed led to a dead end. Moving a bed counts as planting it anew.

### The list of fields

Each field has its own address, which you can share. "Fields" has a card for each of the twelve, and
"0 of 12 won" counts only those. Under the buttons that make wild fields, a wild or daily field has
a card while a bed of yours is planted there, or once you've won it. A hint there still counts
against its star after its card has gone.

- A card pictures your plan in year 1, and marks each patch that's wet in any year.
- A wild field's card also gives its size and number. A 6 × 6 whose number is a real date of eight
  digits is a daily field, and gives that date instead, as in "7 January 2027".
- The field whose plan changed last comes first. Opening a field, winning it or putting a bed back
  where it was, with the same turn, changes no plan. Fields from older saves come after the others.
- Twelve are shown at first. "Show more" adds twelve, and moves the focus to the first of them.

### Saving

Plans and wins are saved in the browser. Two tabs on one field share its plan, and a move that's
made on an out-of-date plan is dropped.

If the browser's storage is full, a notice says so and the game goes on. Once there's room, the
tab's next move saves all that was refused, on every field, and so does reloading or closing it.
Whatever other tabs have saved meanwhile is kept. If one has saved a plan for the same field, that
plan wins, and the hints, wins and stars of both tabs count.

### Small screens

- At any zoom or text size, the field is square, fills its fence and lines up with its letters and
  numbers. A patch is never under 24 CSS pixels wide, and the page scrolls if it must.
- The shed shows the page's remarks, such as "There's no room", a hint or the beds that left. If
  one is off the screen or covered when it's made, it floats beside the field too, until your next
  press, key or turn of the wheel. It moves nothing, and a press goes through it.
- On a phone or a tablet, the report stays on the screen beside the field while a mistake is chosen.
  In a window that's too small for both, it covers some of the field, which scrolls out from under
  it. Choosing a mistake, one of its rows or another year scrolls back to a field that's out of
  sight.

### Limits

- Clear doesn't ask first. Undo brings the plan back, but not after a reload or a visit to another
  field.
- A browser that's killed can lose its last minute of saves. Browsers have no lock on this storage,
  so two tabs that save within a few milliseconds can lose one of the saves.
- Moves that a full storage refused are lost if the tab is closed or reloaded while it's still full.
- A save that can't be read isn't rescued, since the page never writes one. The page starts afresh,
  with no wins and no notice, and keeps the old text under "turning-field.unread".
- A bed has a turn even if it looks the same another way round, as a square one does. Putting it
  back on its own patches with another turn, as can happen from the shed or in another year, counts
  as a move. That throws Redo away, and brings its field to the front of the list.
- A win isn't recorded until the seasons end or are skipped. If you reload before then, they have
  to be played again.
- With "Warn me" off, lifting a bed throws the harvest report away, even if it's put straight back.
- On an upright phone, the seasons can play mostly out of sight.
- On a small screen, a history can cover its own patch, so use "Pick up its bed" there.
- In dark high contrast, the showing year's tab can't be read, and the chosen patch has no ring.
- A screen reader isn't told a bed's shape, how it faces or which patches it would cover.

## The code

The code is in site/src, and `stet release` writes the site to site/dist.

| Part | Files |
|-|-|
| The rules, with no vars or views | crops, grid, beds, plan, ground, harvest, tally, mistakes, foresight, aim, game, playthrough, records |
| The puzzles and their words, likewise | field, chapters, wild, almanac, solver, hints, wording |
| The state | farm, saves, hand, seasons, reaping, spotlight, travel |
| The mouse, fingers and keys | pointing, keys |
| The field | board, patches, marks, crosses, carried_bed, art, outline, thumbnail |
| The rest of the page | app, shed, remarks, callouts, toolbar, years, rule_card, report, history, field_list, harvest_home, help |

A file's tests and styles are beside it. The tests that span several files are in addresses.tests,
landing.tests, layout.tests, sessions.tests and the script test/large_text.mjs. Tests build their
games with sample_games.tests, and work the page with playing.tests. A spec function or a slow model
may look like a copy of the code that it checks, but keep the two apart, or one slip changes both.

Of Stet's parts, it uses the look, icons, dialog, tabs, toasts, shortcuts, floating and extra/undo.
It leaves out four that might have fitted. extra/data_table is for rows to sort and filter, and the
harvest report is a short list of buttons in a fixed order. widgets/list_keys moves along one axis,
and the field has two. extra/sortable reorders the items of lists, whereas a bed covers several
cells and is turned as it's carried. widgets/tooltips waits, hides at a press or a key and would
cover the patches next to a cross, whose reasons have to follow a dragging finger. A remark that's
out of sight floats and isn't a toast, which would time out and could cover a phone's field or shed.
