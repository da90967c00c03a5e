# Reviews

## 9 January 2027, at a9c042d

Three bugs, none of which loses a saved plan for good or misjudges a harvest.

### What was tried

- The built page in Chromium, by mouse, keys and finger, at 1400 × 850 and 360 × 640.
- 155 random drags on eight fields, with the year changing, 56 of them over other beds. The beds that
  were marked were those that left, the report's total matched a separate count from the rules, and
  Undo, Redo and a reload gave the right plans. Hints then led each field to a healthy plan.
- 100,000 wild fields of each size, with the rules built as a native program, and a hint on each,
  both empty and muddled. All could be won, none panicked, and no step took over 60 ms.
- Two tabs on one field, a save during a drag, Back to a stale page, keys under a dialog, odd
  addresses, and a storage that was full, blocked or cut short.
- No other browser, real phone or screen reader was tried.

### Bugs, worst first

**1. Enter can plant somewhere other than where the bed is shown, and send an unmarked bed away.**

- Input: on field 1, click the wheat and C1, and then the beans and C3. Press N to take the roots,
  move the mouse to D1, and press Enter.
- Right: the roots are shown on C1 D1 C2 D2, with the wheat tagged "Wheat to shed", so that's what
  should happen. The ticket says to show where a bed would land and mark the beds that would leave,
  and its first case points at D1 and chooses it "by a click or by Enter".
- Seen: the roots land on C3 D3 C4 D4, the wheat stays, and the page says "To make room, the beans
  at C3 went to the shed." Undo brings them back.
- The beans also leave if the mouse goes to A3, where the roots are shown on bare soil and no bed is
  marked, or off the field, where the roots aren't shown at all. If the roots are taken by a click
  in the shed, the first Enter at D1 plants nothing.

**2. A cross warns of a failure that planting there doesn't cause, and blames a bed that would leave.**

- Input: on field 1, click the roots and C2, which plants them on C2 D2 C3 D3. Take the wheat, and
  point at C1.
- Right: no warning about those roots, since planting at C1 sends them to the shed. README.md says
  that "a patch's reasons are the failures that planting there would add", and "How to play" that a
  cross marks where the crop "would cost a harvest".
- Seen: C1 is crossed out. Its label is "C1: bare, planting here sends the roots at C2 to the shed,
  crossed out. Hungry wheat: the wheat would follow the roots at C2." The same reason shows under the
  field. Click C1, and the report says "Nothing that's planted breaks a rule."

**3. Putting a square bed back on its own patches can count as a move, and throws Redo away.**

- Input: on field 1, click the wheat and C1, the beans and C3, and then Undo. Press Y for year 2.
  Click the wheat in the shed, and then C3, which it's already on. Don't turn it.
- Right: nothing changes, and Redo still brings the beans back. README.md says that "putting a bed
  back where it was changes no plan".
- Seen: the field looks the same, but Redo is disabled, and the next Undo changes nothing on screen.
- It reorders "Fields" too. Take one hint on `?field=wild-4-1` and one on `?field=wild-4-3`. Back on
  the first, point at D1, press R and click D1. The wheat is where it was, but no. 1 is now first.

### For the owner to decide

Each of these was seen. All but the last are in README.md, and look deliberate.

- **Stakes still give "There's no room".** On field 1, with wheat at C1, beans at C3 and roots at
  A3, drag the roots by B4 to C2. They're refused and the page suggests turning them, though they're
  square and would miss the stakes one patch to the right. Should a bed slide to miss the stakes?
- **Clear, and then a reload, loses a plan for good,** and Clear doesn't ask first.
- **A damaged save silently loses every plan, win and star.** With its last nine characters cut off,
  the page showed "0 of 12 won" and no notice. The old text is kept, but a player can't get at it.
- **Moves that a full storage refused are lost at a reload.** A notice does say that they're unsaved.
- **A win isn't recorded until the seasons' animation ends.** Reload while the report says "All 64
  harvests came in so far", and field 1 isn't won. The plan is kept, and can be played again.

## 9 January 2027, second review, at 83f4beb

Three more bugs, all in how the page is laid out or colored. None loses a saved plan or misjudges a
harvest. The first review's three weren't tried again, and the code hasn't changed since.

### What was tried

- 252 plans on the twelve fields and four wild or daily ones, with the year changing, against a
  separate model that read the beds from where they're drawn. The mistakes' words, costs and order,
  549 failure rows, the bright and dim signs, the histories and the baskets all matched.
- 124 hints on those, against a separate solver. Each was sound and gave the right reason, and they
  led every field to a win. Field 11 does have just one answer, as its note says.
- Keys, a right-click, the wheel and a second finger during a drag. A dialog, another year and a
  history during the seasons. Double clicks, Hint with a bed in hand, and Back.
- Today's field in six locales and time zones. Forty 7 × 7 fields with the processor slowed six
  times, where opening one or taking a hint took at most a third of a second.
- Phones and tablets, upright and sideways, zoom up to 400%, large text and high contrast. All were
  emulated in Chromium. No other browser, real phone or screen reader was tried.

### Bugs, worst first

**1. With high zoom or large text, the field shrinks, and a click lands on the wrong patch.**

- Input: open field 12 in a window of 1366 × 650 at 300% zoom, which is 455 × 217 CSS pixels. Click
  the first bed in the shed, and then the bottom left patch of the field as it's drawn.
- Right: that's A7, so the page says "There's no room at A7", as it does at 640 × 316. A bed is to
  cover the patch that was chosen, and zooming in shouldn't make the field smaller.
- Seen: the beans are planted on A3 B3 C3 A4 B4 C4. The field is drawn 144 screen pixels wide, where
  it's 407 unzoomed, and fills only the top of its fence, so the row numbers are wrong too. At 400%
  it isn't drawn at all.
- The same click plants on A4 at 1920 × 950 and 400%, and on A3 on a sideways phone of 740 × 340
  with the browser's font size at 24.

**2. On a sideways phone, beds go to the shed, or a move is refused, with no word on the screen.**

- Input: at 844 × 390, on field 1, plant the wheat at C1, the beans at C3 and the roots at A3. Scroll
  to the report and choose its mistake. Drag the roots by A3 to C2, as in the ticket's second case.
- Right: the player can read which beds left. The ticket says "Afterwards, say which beds went to
  the shed", by finger too, and going from the report to a move is just what it's for.
- Seen: two beds vanish, and the screen has only the field, the rules and the report. The words
  start 171 pixels above its top, and the page doesn't scroll to them. It's the same at 740 × 340.
- Drag the roots by B4 instead, and they vanish from the field too. They're in hand, but "There's no
  room at C2", the shed and "Turn bed" are all out of sight.

**3. In dark high contrast, the year that's showing can't be read, and the chosen patch has no ring.**

- Input: with forced colors on and a dark scheme, open field 1 and click C3.
- Right: "Year 1" is as legible as the other three, and C3 is ringed, as in ordinary colors.
- Seen: "Year 1" is black on near black, and nothing on the field marks C3. The caption under the
  field and the history's title do still name them.

### For the owner to decide

Each of these was seen.

- **On an upright phone, the seasons play mostly out of sight.** With "Play the seasons" on the
  screen, at most a quarter of the field is at 375 × 553, and just over half of field 12 at
  390 × 664. Should playing scroll to the field, as choosing a mistake does?
- **A history can cover its own patch.** At 375 × 553, scrolled to the top of field 1, tap a bed at
  A4 twice. The second tap hits the history, and picks nothing up. "Pick up its bed" is there.
- **A tap that slips 7 pixels on a bed in the shed counts as a drop off the field.** The bed isn't
  taken in hand, and if it was planted, it leaves the plan without a word.
- **With "Warn me" off, lifting a bed throws the harvest report away,** even if Escape puts it
  straight back. The seasons have to be played again to see what failed.
- **A screen reader isn't given a bed's shape or how it faces,** only "Wheat bed of 4 patches". Nor
  is it told which patches the bed would cover.
