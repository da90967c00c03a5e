# Reviews

## 9 January 2027, at a9c042d

Three bugs, none of which loses a saved plan for good or misjudges a harvest.

### What was tried

- The built page in Chromium, by mouse, keys and finger, at 1400 × 850 and 360 × 640.
- 155 random drags on eight fields, with the year changing, 56 of them over other beds. The beds that
  were marked were those that left, the report's total matched a separate count from the rules, and
  Undo, Redo and a reload gave the right plans. Hints then led each field to a healthy plan.
- 100,000 wild fields of each size, with the rules built as a native program, and a hint on each,
  both empty and muddled. All could be won, none panicked, and no step took over 60 ms.
- Two tabs on one field, a save during a drag, Back to a stale page, keys under a dialog, odd
  addresses, and a storage that was full, blocked or cut short.
- No other browser, real phone or screen reader was tried.

### Bugs, worst first

**1. Enter can plant somewhere other than where the bed is shown, and send an unmarked bed away.**

- Input: on field 1, click the wheat and C1, and then the beans and C3. Press N to take the roots,
  move the mouse to D1, and press Enter.
- Right: the roots are shown on C1 D1 C2 D2, with the wheat tagged "Wheat to shed", so that's what
  should happen. The ticket says to show where a bed would land and mark the beds that would leave,
  and its first case points at D1 and chooses it "by a click or by Enter".
- Seen: the roots land on C3 D3 C4 D4, the wheat stays, and the page says "To make room, the beans
  at C3 went to the shed." Undo brings them back.
- The beans also leave if the mouse goes to A3, where the roots are shown on bare soil and no bed is
  marked, or off the field, where the roots aren't shown at all. If the roots are taken by a click
  in the shed, the first Enter at D1 plants nothing.

**2. A cross warns of a failure that planting there doesn't cause, and blames a bed that would leave.**

- Input: on field 1, click the roots and C2, which plants them on C2 D2 C3 D3. Take the wheat, and
  point at C1.
- Right: no warning about those roots, since planting at C1 sends them to the shed. README.md says
  that "a patch's reasons are the failures that planting there would add", and "How to play" that a
  cross marks where the crop "would cost a harvest".
- Seen: C1 is crossed out. Its label is "C1: bare, planting here sends the roots at C2 to the shed,
  crossed out. Hungry wheat: the wheat would follow the roots at C2." The same reason shows under the
  field. Click C1, and the report says "Nothing that's planted breaks a rule."

**3. Putting a square bed back on its own patches can count as a move, and throws Redo away.**

- Input: on field 1, click the wheat and C1, the beans and C3, and then Undo. Press Y for year 2.
  Click the wheat in the shed, and then C3, which it's already on. Don't turn it.
- Right: nothing changes, and Redo still brings the beans back. README.md says that "putting a bed
  back where it was changes no plan".
- Seen: the field looks the same, but Redo is disabled, and the next Undo changes nothing on screen.
- It reorders "Fields" too. Take one hint on `?field=wild-4-1` and one on `?field=wild-4-3`. Back on
  the first, point at D1, press R and click D1. The wheat is where it was, but no. 1 is now first.

### For the owner to decide

Each of these was seen. All but the last are in README.md, and look deliberate.

- **Stakes still give "There's no room".** On field 1, with wheat at C1, beans at C3 and roots at
  A3, drag the roots by B4 to C2. They're refused and the page suggests turning them, though they're
  square and would miss the stakes one patch to the right. Should a bed slide to miss the stakes?
- **Clear, and then a reload, loses a plan for good,** and Clear doesn't ask first.
- **A damaged save silently loses every plan, win and star.** With its last nine characters cut off,
  the page showed "0 of 12 won" and no notice. The old text is kept, but a player can't get at it.
- **Moves that a full storage refused are lost at a reload.** A notice does say that they're unsaved.
- **A win isn't recorded until the seasons' animation ends.** Reload while the report says "All 64
  harvests came in so far", and field 1 isn't won. The plan is kept, and can be played again.
