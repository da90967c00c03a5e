# The Turning Field Plan

A puzzle for the browser. A farmer owns one square planting plan, and gives it a quarter turn
clockwise every spring. Fit beds of beans, wheat, roots and clover into the square so that every
patch of soil gets a healthy sequence of crops. There are twelve fields, a field of the day, and as
many made-up "wild" fields as you like.

It's written in Stet, with HTML and SVG. Stet's pages are experimental, and this one has only been
tried in Chromium.

    stet run --watch    # serves it at http://127.0.0.1:8080 (needs Node 22.15 or later)
    stet prove --thorough && stet test --thorough --scripts
    stet release        # writes the site to site/dist

## How to play

- Drag a bed from the shed, or choose it and then a patch. To turn it, choose it again, right-click
  or press R. "How to play" on the page lists the other keys.
- Dashed outlines show the three other places that a bed will visit. You can look at any year, and
  plant in it too.
- Choose a patch to see its history. Choose it again to pick up its bed.
- When the square is full, play the seasons. A field is won if no harvest fails.
- "Warn me" shows trouble as you plant. Turn it off to find out only at the harvest.
- A hint plants one bed, or takes up the first one that led to a dead end. Winning a field before
  you've ever had a hint on it earns a star.

Plans and wins are saved in the browser. Each field has its own address, which you can share.

## The rules

| Rule | What it says |
|-|-|
| Bean blight | Beans follow only wheat or roots. |
| Hungry wheat | Wheat follows only beans or clover. |
| Wireworm | Roots follow only beans or wheat. |
| Easy clover | Clover follows anything, even itself. |
| Marsh rot | A marsh is wet every year, and is too wet for roots. |
| Flood water | A flood comes in one year of the four, and drowns wheat and roots. |

Year 1 follows year 4, and that step is judged in year 1's harvest. Water stays where it is while
the plan turns. Beds can be turned but not flipped, and staked beds can't be moved. A crop that
fails still counts as that year's crop for the one that follows. A patch that breaks two rules in
one year is listed twice, and loses one harvest.

## What's proved

- In any plan, no beds overlap, none crosses the fence, and none is planted twice. A bed that isn't
  in the plan yet is refused only if it would overlap or cross the fence.
- In a full plan, every patch has exactly one crop in each of the four years. Each year's turn is
  the last year's and one step more, and the fourth step brings the plan home.
- The list of failures has every broken rule, on every patch and in every year, including the step
  from year 4 to year 1. It has nothing else, so each failure's patch, year, crops and rule are true.
- Which crop may follow which, and which can stand water, are as in the table above.
- A plan that's judged healthy never grows anything but clover twice running on a patch, never has
  roots on wet ground, and never follows year 4's roots with wheat in year 1.
- Whatever beds were saved, the plan that's rebuilt from them has the field's staked beds.

When the solver finishes a plan for a hint, the result is healthy and keeps your beds. Its health
is checked on every call, and the search itself isn't proved.

## What's only tested

- That a step of the plan is a quarter turn clockwise, which cells a turned bed covers, and which
  rule's name goes with each kind of failure.
- That the solver misses no answer. It's compared with trying everything, on small fields.
- That each of the twelve fields can be won, that wild fields can, and that hints lead to a win.
- That the crosses mark just the soil where a crop would cost a harvest.
- Everything on the page: that the seasons only play for a full plan, that staked beds stay put, the
  drawings, the wording and totals of the report, the history, dragging, touch, keys, undo, saving,
  and two tabs at once.

The animations and the colors have no tests.

## The code

It's all in site/src. A file's tests and styles are beside it.

| Part | Files |
|-|-|
| The rules, with no vars or views | crops, grid, beds, plan, ground, harvest, foresight, aim, records |
| The puzzles, likewise | field, chapters, wild, almanac, solver, hints |
| The state | farm, hand, drag, seasons, reaping, travel, keys |
| The field | board, patches, marks, art, outline, thumbnail |
| The rest of the page | app, shed, toolbar, years, rule_card, report, history, field_list, harvest_home, help |

Of Stet's parts, it uses the look, icons, dialog, tabs, toasts, shortcuts and extra/undo. It leaves
out three that might have fitted. extra/data_table is for rows to sort and filter, and the harvest
report is a short list of buttons in the order that things happened. widgets/list_keys moves along
one axis, and the field has two. extra/sortable reorders the items of lists, whereas a bed covers
several cells and is turned as it's carried.
