# The Turning Field Plan

A puzzle for the browser. A farmer owns one square planting plan, and gives it a quarter turn
clockwise every spring. Fit beds of beans, wheat, roots and clover into the square so that every
patch of soil gets a healthy sequence of crops. There are twelve fields, a field of the day, and as
many made-up "wild" fields as you like.

It's written in Stet, with HTML and SVG. Stet's pages are experimental, and this one has only been
tried in Chromium.

    stet run --watch    # serves it at http://127.0.0.1:8080 (needs Node 22.15 or later)
    stet prove --thorough && stet test --thorough --scripts
    stet release        # writes the site to site/dist

## How to play

- Drag a bed from the shed, or choose it and then a patch. To turn it, choose it again, right-click
  or press R. "How to play" on the page lists the other keys.
- A bed that's dragged off the field goes to the shed. A press that begins in the shed and never
  reaches the field changes no plan. It's a tap if it ends on its own bed, and otherwise leaves
  your hand empty.
- Enter plants the bed in hand just where it's shown, whether the mouse or the keys pointed last,
  and so does Space on a patch. If it isn't shown, they change no plan. Enter still presses a button
  that has the focus, except the shed's button for a bed that's being shown on the field.
- A bed that has no room is planted anyway, and the beds in its way go back to the shed.
- Dashed outlines show the three other places that a bed will visit. You can look at any year, and
  plant in it too.
- Choose a patch to see its history. Choose it again to pick up its bed.
- When the square is full, play the seasons. A field is won if no harvest fails.
- "Warn me" shows trouble as you plant. Turn it off to find out only at the harvest.
- A hint plants one bed, or takes up the first one that led to a dead end. Winning a field before
  you've ever had a hint on it earns a star.
- The report, the crosses and the hints all say why. Only hints cost the star.

At any zoom or text size, the field is square, fills its fence and lines up with its letters and
numbers. A patch is never under 24 CSS pixels wide, and the page scrolls if it must.

Plans and wins are saved in the browser. Each field has its own address, which you can share. Two
tabs on one field share its plan, and a move that's made on an out-of-date plan is dropped.

If the browser's storage is full, a notice says so and the game goes on. Once there's room, the
tab's next move saves all that was refused, on every field, and so does reloading or closing it.
Whatever other tabs have saved meanwhile is kept. If one has saved a plan for the same field, that
plan wins, and the hints, wins and stars of both tabs count.

### Planting over other beds

- A bed that has room on the chosen patch, by sliding or not, lands there, and nothing else moves.
- Otherwise it slides only as far as it must to be inside the fence while it covers that patch, and
  each bed that it lands on goes to the shed, whole. That's one move, and costs no star.
- It's refused, and stays in hand, if it can't cover the patch inside the fence as it faces.
- **A staked bed never leaves,** so a bed that would land on one is refused too, and nothing moves.
  It slides no further to miss the stakes, but of two equal slides it takes one that does.
- Until you let go, each bed that would leave is faded, outlined and tagged, as in "Wheat to shed",
  even with "Warn me" off. A screen reader hears their names with the patch. Crosses stay on bare
  soil.
- A bed has no red signs while it's marked as leaving, and a screen reader isn't told that it fails.
  The report counts it until you plant.
- Afterwards the shed names them, in the reading order of their first patches in the year that's
  showing.
- If the shed's words are off the screen or covered when they're said, they float beside the field
  too, until your next press, key or turn of the wheel. So do "There's no room" and the shed's other
  answers. They move nothing, and a press goes through them.

### Mistakes and reasons

A bed is named by its crop and its first patch in reading order, in the year that's showing, as in
"the staked clover at A1".

**The report lists mistakes.** A mistake is one bed wrongly following one bed, which may be itself,
or one bed breaking one water rule. It has all the failures that come of that, in the years that
aren't held back.

- Each gives its rule, its beds and how many harvests it costs. A harvest that fails twice counts
  in both mistakes, and once in the totals.
- The costliest comes first. Ties go by their first failures: by year, then in reading order.
- Choosing one shows its rule's wording and a row for each failure. On the field, the bed that fails
  gets a solid outline and the tag "Fails", the bed that it follows gets a dotted one and "Before",
  and the water to blame gets a ring. The rest is shaded, and a red sign is dimmed unless this
  mistake fails that patch in the year that's showing.
- It stays chosen in other years. Choosing it again, taking a bed in hand, changing the plan or the
  field, or playing the seasons lets it go. Turning "Warn me" off only hides it with its failures.
- On a phone or a tablet, the report stays on the screen beside the field while one is chosen.
  In a window that's too small for both, it covers some of the field, which scrolls out from
  under it.
  Choosing a mistake, one of its rows or another year scrolls back to a field that's out of sight.

**A cross says why** when you point at it, by mouse, keys or a dragging finger. It gives the bed
that the crop can't follow (or itself, on the middle patch), then the bed that can't follow the
crop, and then each patch and year of water that the crop can't stand, by year. A screen reader
hears them with the patch. With "Warn me" off there are no crosses, and none of these reasons.
A patch's cross and reasons leave out each bed that choosing that patch would send to the shed, with
the bed held as it is. Where the move would be refused, no bed leaves, so they all stay.

**A hint says why.** A *way* to cover a bare patch is a place for one unplanted bed that has room
and adds no failure. The same crop on the same patches is one way.

- When it plants a bed, it names the first of its patches that had no other way, if there is one.
- When it takes one up, it considers just that bed, the staked ones and those planted before it. It
  gives their first mistake, or else the first bare patch with no way, or else says only that the
  bed led to a dead end. Moving a bed counts as planting it anew.
- A hint is asked for and costs the star, so it gives its reason even with "Warn me" off, and counts
  all four years.

### The list of fields

"Fields" has a card for each of the twelve, and "0 of 12 won" counts only those. Under the buttons
that make wild fields, there's a card for each wild or daily field that has a bed of yours planted,
or that you've won.

- A card pictures your plan in year 1, and marks each patch that's wet in any year.
- A wild field's card also gives its size and number. A 6 × 6 whose number is a real date of eight
  digits is a daily field, and gives that date instead, as in "7 January 2027".
- The field whose plan changed last comes first. Opening a field, winning it or putting a bed back
  where it was, with the same turn, changes no plan. Fields from older saves come after the others.
- Twelve are shown at first. "Show more" adds twelve, and moves the focus to the first of them.
- A field that you've never won leaves the list when none of your beds is planted there. A hint
  that you had there still counts against its star.

### Limits

- Clear doesn't ask first. Undo brings the plan back, but not after a reload or a visit to another
  field.
- A browser that's killed can lose its last minute of saves.
- Moves that a full storage refused are lost if the tab is closed or reloaded while it's still full.
- A save that can't be read isn't rescued, since the page never writes one. The page starts afresh
  with no notice, and keeps the old text under "turning-field.unread".
- A bed has a turn even if it looks the same another way round, as a square one does. Putting it
  back on its own patches with another turn, as can happen from the shed or in another year, counts
  as a move. That throws Redo away, and brings its field to the front of the list.
- A win isn't recorded until the seasons end or are skipped. If you reload before then, they have
  to be played again.
- With "Warn me" off, lifting a bed throws the harvest report away, even if it's put straight back.
- On an upright phone, the seasons can play mostly out of sight.
- On a small screen, a history can cover its own patch, so use "Pick up its bed" there.
- In dark high contrast, the showing year's tab can't be read, and the chosen patch has no ring.
- A screen reader isn't told a bed's shape, how it faces or which patches it would cover.

## The rules

| Rule | What it says |
|-|-|
| Bean blight | Beans follow only wheat or roots. |
| Hungry wheat | Wheat follows only beans or clover. |
| Wireworm | Roots follow only beans or wheat. |
| Easy clover | Clover follows anything, even itself. |
| Marsh rot | A marsh is wet every year, and is too wet for roots. |
| Flood water | A flood comes in one year of the four, and drowns wheat and roots. |

Year 1 follows year 4, and that step is judged in year 1's harvest. Water stays where it is while
the plan turns. Beds can be turned but not flipped, and staked beds can't be moved. A crop that
fails still counts as that year's crop for the one that follows. A patch that breaks two rules in
one year is listed twice, and loses one harvest.

## What's proved

The proofs are about the rules. What the page draws, and which move a click or a key asks for, are
only tested, so it isn't proved that a bed lands where it was shown. No proof covers a call that
panics, as it would on a number that overflows.

**The plan and its turning**

- In any plan, no beds overlap, none crosses the fence, and none is planted twice.
- In a full plan, every patch has exactly one crop in each of the four years. In any plan, a patch
  has a crop just when a bed is turned onto it.
- Year 1 has the plan as it's drawn. Each spring turns it a quarter turn clockwise, so that its top
  row becomes its right column, and the fourth turn brings it home.
- The player's plan, after any move, hint, undo or reload, has the field's staked beds where they
  were staked. It has no beds but the field's own, each with its own crop and shape, turned and
  never flipped. So that's true of a won plan too.
- The rules refuse a player's move just if the bed is staked, would land on a staked bed or would
  cross the fence, and then nothing changes.

**Planting over other beds**

- A move takes away just the beds that share a patch with the new one, each of them whole. The rest
  stay where they were, so where there's room, nothing else moves.
- A bed covers the patch that you chose, and goes where there's room if it can do both. It's only
  tested that it faces as it's held, that it slides the least, and that a bed with no room is slid
  inside the fence and not refused.
- The move that an aim asks for is of the very bed that was aimed, on the same patches.
- The beds that are listed as leaving are just those under the new one, each once, in the reading
  order of their first patches. None is listed if it would cross the fence or land on the stakes.

**The harvest**

- Which crop may follow which, which can stand water, and which rule is blamed, are as in the table
  above. The words that the page uses for them are only tested.
- The list of failures has every broken rule, on every patch and in every year, including the step
  from year 4 to year 1. It has nothing else, so each failure's patch, year, crops and rule are true.
  Each is listed once, by year and then in reading order, with a bad succession before wet ground.
- Given that list, a patch counts as failed just when it breaks a rule, and the losses and each
  crop's yield are the right numbers. In a full plan they add up to four harvests for each patch,
  and the plan is healthy just when none is lost. Holding back the years that haven't been played
  yet is only tested.
- A plan that's judged healthy never grows anything but clover twice running on a patch, never has
  roots on wet ground, and never follows year 4's roots with wheat in year 1.
- The seasons' harvests are only ever reaped for a full plan, and only count for the plan that was
  played.

**Mistakes and crosses**

- Each failure that the report is given is in exactly one mistake. A mistake has just the failures
  of its own bed, followed bed and rule, and the one with the most comes first. The cost that's
  shown, how ties go and the order of a mistake's rows are only tested.
- A bed that's blamed is really on that patch in that year, and its crop can't stand the water
  there, or can't follow the bed that was there the year before. The water that a mistake gives to
  be marked is just that of its own failures.
- A bare patch's reasons are all of those that are true of it, but for those that blame a bed which
  planting there would send to the shed. Each comes once, in the order above. The patches to cross
  out are just those that have a reason. This judges the crop on that one patch, and not on the
  others that the bed in your hand would cover.
- Whatever bed a cross blames is still planted after the move to that patch, made or refused.
- The patch that names a bed is its first in reading order, in the year that's asked for.

**What's saved**

- Only the step that ends the seasons can ask for a win to be recorded. It's recorded just if the
  plan is healthy, under that plan's own field, and earns a star just if no hint had been recorded
  there. It's only tested that this step comes just when the seasons have been played or skipped,
  and that each hint is recorded.
- Saving a plan or a hint changes no win or star. The proof starts from whatever was read from the
  browser: a win that was written there by hand is believed, and an unreadable save has none.
- When work that a full storage refused is merged with what other tabs have saved, each field has
  the hints, wins and stars of both, and no others. A plan that another tab has changed is kept, and
  so is this tab's plan for a field that no other has touched. When the page merges and saves, and
  what it takes to have been in the storage before, are only tested.
- A plan that's rebuilt from its saved beds has just the beds that it had, where they were. Their
  order, and the trip through JSON and the browser's storage, are only tested.
- Whatever beds are read from a save, the rebuilt plan has the staked beds and nothing else that
  wasn't saved. It leaves a saved bed out only if that's unknown, is planted already or has no room.

**The list of fields**

- "Your wild fields" lists each wild or daily field that has a saved bed or a win, just once, and
  nothing else.
- It's in order of when the plans changed, latest first. Saving a changed plan makes it later than
  every other that the tab knows of. Saving the same plan again, a hint or a win changes no time.
  "The same" includes which way each bed faces, even a square one that looks the same every way.
- The patches that a card is given to mark are just those that are wet in some year. For a small
  plan under the field, they're just those that are wet in its own.

**Hints and wild fields**

- A hint adds a bed, or takes up one that isn't staked, and changes no other. That a bed which it
  takes up had to go is only tested.
- If it adds one, some healthy plan has that bed and all of yours, where they are. It calls your plan
  healthy only if it is. Both hold because the solver's answer is checked on every call. That hints
  lead to a win with the beds in your shed is only tested.
- A patch that a hint says had no other way is one of its bed's. Counting the ways is only tested.
- Making a wild field always ends, and gives one of the size that was asked for. The proof rests on
  a limit of 10,000 tries for a good mix of crops, after which it would panic.

## What's checked at run time

- That a plan which the solver finishes is healthy, on every call. The search itself isn't proved,
  and a hint would panic if it found no answer even from the staked beds alone.
- That a field's staked beds don't overlap, as the field is made.

## What's only tested

- That an address opens the same puzzle as it always has. site/src/addresses.tests pins the beds,
  stakes and water of the twelve fields and of over 200 wild and daily ones, and a plan that the
  first version saved. Links and saved plans depend on those, so don't update them to suit a change.
- That a field's beds, stakes and water are those of its picture.
- That each of the twelve fields can be won, and wild ones of all four sizes, using all of their
  beds. That at least one try in 100 gives a good mix, so no seed is expected to reach the limit.
- That the solver misses no answer. It's compared with trying everything, on small fields, both
  empty and begun.
- That hints lead to a win, and that the bed taken up is the first that led to a dead end.
- That a hint's reason is true, and is the first. It's compared with trying every place for every
  bed, from many muddles to their wins.
- That the crosses mark just the soil where a crop would cost a harvest, and that a patch's reasons
  are the failures that its crop would add on that patch, among the beds that stay.
- That a bed lands where it's shown, and only the marked beds leave. Random mixes of mouse and keys,
  and drags that a key or a second finger disturbs, compare what's drawn with what's saved.
- That a press which stays in the shed changes no plan. Random ones are compared with still taps.
- That the field is square and lined up, with patches of 24 pixels or more, in 63 windows from
  180 × 100 up, and that a click chooses the patch that's drawn under it. test/large_text.mjs asks
  the same of the built site, at font sizes from 9 to 72.
- That a remark can be read on six phones, scrolled to three places, and leaves the field still.
- Where a bed slides to. It's compared with trying every place, on wild fields of all four sizes.
- The marks and words for beds that leave, that they have no red signs, and that one Undo brings them all back.
- The words for mistakes and reasons, their marks on the field, which signs are dimmed, when a
  chosen mistake is let go, and that reading one saves nothing.
- That a chosen mistake's words and the whole field are on the screen together, and that the field
  stays still, at eleven sizes from 320 × 480 up. Pointing at crosses on a 7 × 7 was timed by hand,
  at under 10 ms a move.
- That lifting a bed or changing the plan stops the seasons, that only a healthy plan is celebrated,
  that a chosen mistake's bed is still where it was, and that the plan on the screen is the one
  that's saved, or was to be if the storage is full. These are `tested claim`s, checked after every
  event of every page test, including long random sessions in two tabs.
- That a tab which hasn't heard of another's save never writes over it. Browsers have no lock on
  this storage, so two saves within a few milliseconds can still lose one.
- That a tab saves all that it has once there's room, and loses none of another's work. Random
  sessions in two tabs, with the storage filling and emptying, are compared with a plain model.
- The cards themselves: their words, dates and pictures, which field each opens, and "Show more".
  With 1,000 7 × 7 fields saved, the list was timed by hand, and opened in about 0.2 s.
- That the example in "How to play" is healthy, and answers none of the twelve in any of its years.
- Everything else on the page: the drawings, the wording of the report, the history, dragging,
  touch, keys, which plan an undo brings back, when things are saved, and two tabs at once.

The animations and the colors have no tests. The labels for screen readers are tested, but no real
screen reader has been tried.

## The code

It's all in site/src. A file's tests and styles are beside it, apart from one script in test/.

| Part | Files |
|-|-|
| The rules, with no vars or views | crops, grid, beds, plan, ground, harvest, tally, mistakes, foresight, aim, game, playthrough, records |
| The puzzles, likewise | field, chapters, wild, almanac, solver, hints, wording |
| The state | farm, saves, hand, drag, seasons, reaping, spotlight, remarks, travel, keys |
| The field | board, patches, marks, reasons, art, outline, thumbnail |
| The rest of the page | app, shed, toolbar, years, rule_card, report, history, field_list, harvest_home, help |

Of Stet's parts, it uses the look, icons, dialog, tabs, toasts, shortcuts, floating and extra/undo.
It leaves out four that might have fitted. extra/data_table is for rows to sort and filter, and the
harvest report is a short list of buttons in a fixed order. widgets/list_keys moves along one axis,
and the field has two. extra/sortable reorders the items of lists, whereas a bed covers several
cells and is turned as it's carried. widgets/tooltips waits, hides at a press or a key and would
cover the patches next to a cross, whose reasons have to follow a dragging finger. A remark that's
out of sight floats and isn't a toast, which would time out and could cover a phone's field or shed.
