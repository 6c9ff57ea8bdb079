# Walk the Dinner Rush

This program lets a cafe owner test a kitchen's layout before buying the counters. You enter the
kitchen, some recipes and a sample of orders, and walk one cook through the rush while colleagues and
open oven doors get in the way. Then you move a station, and see exactly how many steps and waits
that saves on the same orders.

    stet build             # writes tmp/main
    tmp/main               # a sample cafe, kept in sample-cafe.json once you change it
    tmp/main mine.json     # your own kitchen, which starts as an empty room

It suits a terminal of 80 by 24 or more. Edits are saved as you make them.

## Your first kitchen
Run `tmp/main mine.json`, where there's no such file yet. It opens in Layout, with the cursor at the
top left. Type just the keys below, and press Space or Enter only where they're named. The letters
h, j, k and l move left, down, up and right, as the arrows do.

| To do this | Type |
|-|-|
| Add a Pass, where dishes are served. | `s` `Pass` Enter |
| Add a Grill, six squares to its right. | `llllll` `s` `Grill` Enter |
| Add a cook beside the Pass. | `hhhhh` `c` |
| Write a recipe that takes two turns at the Grill. | `3` `a` `Toast: Grill*2, Pass` Enter |
| Add one order of it. | `4` `a` |
| Open Walk, with the digit one. | `1` |
| Walk to the Grill, and make the toast. | `llll` Space Space |
| Walk back and serve it. | `hhhh` Space |
| In Layout, carry the Grill three squares nearer. | `2` `lllll` Enter `hhh` Enter |
| Compare the two layouts. | `5` |

Your walk ends with "Every dish is served, in 11 turns." Compare shows the worn paths and the counts
of both layouts, and says:

    Now: 6 fewer steps and the same waits. Done on turn 5, against 11 before.

Press q to quit. Both layouts will be there when you open mine.json again.

## The sample cafe
The sample has four cooks and twelve orders, and its fridge is in a far corner. Run `tmp/main`, and
carry the fridge to the counter three squares left of Prep.

| To do this | Type |
|-|-|
| In Layout, go one square down and eleven right, and pick it up. | `2` `j` `lllllllllll` Enter |
| Go two squares down and six left, and put it down. | `jj` `hhhhhh` Enter |
| Compare the two layouts. | `5` |

Compare then says:

    Now: 154 fewer steps and 5 more waits. Done on turn 142, against 172 before.

**A small saving may be luck.** Ties between equally short routes go by the compass: north, east,
south and then west. That changes who meets whom for the rest of the rush. The sample's own mirror
image, left to right, has all the same distances, and yet it seems to save 26 of the 504 steps:

    Now: 26 fewer steps and 7 more waits. Done on turn 166, against 172 before.

So don't buy counters for a difference of that size until you've tried it with other orders too.

## The keys
The keys 1 to 5 choose a screen, and q quits.

| Screen | Keys |
|-|-|
| 1 Walk | Arrows or h, j, k, l walk cook (1). Space works from a ◆, and . waits. a makes the move that a colleague would, Backspace takes a turn back, and r restarts. H, J, K, L scroll the map. |
| 2 Layout | Enter picks a thing up and puts it down. s adds a station, d adds, turns or removes its oven door, c adds a cook, Space a counter, and x clears. [ ] - + move the walls. |
| 3 Recipes | a adds one, such as `Toast: Fridge, Grill*3, Pass`, where the grill takes three turns. `Oven*2+120` leaves a dish to cook. Enter edits, and x removes. |
| 4 Orders | a adds one, Left and Right choose its dish, c its cook, and [ ] its place. x removes it. |
| 5 Compare | r replays both layouts side by side. b makes the current one the baseline, and s swaps the two. Arrows or h, j, k, l scroll both maps. |

On screens 2 to 5, u undoes an edit. Page Up and Page Down scroll a crew of more than four.

A map that doesn't fit has ◀, ▲, ▶ or ▼ on each side where squares are hidden. It follows a cook
until you scroll it, and again after r, another screen or a turn of your walk. In Layout it follows
the cursor.

## How a rush goes
- In each turn, every cook takes a step, works, waits or is idle. They move in order of their numbers,
  but idle cooks come after all the others.
- A cook works from beside a station, and a station serves one cook at a time.
- An oven's door covers the square in front of it, and the cook stands beside that square. It's open
  during the work and for two turns after.
- **Nobody works under an open door.** A cook can't begin a task there, and an oven counts as in use
  in every turn in which a cook works on its door's square.
- **The higher number yields,** unless they're in the middle of a task. So a colleague takes the
  shortest route that avoids open doors, cooks at work and anyone else who won't yield. If there's
  none, they walk up to what's in the way and queue.
- After a turn of waiting, a cook can squeeze past one who yields. They trade places, for a step each.
- In a comparison, cook 1 is walked like a colleague, so only the layouts differ.

## Dishes that cook alone
`Oven*2+120` is two turns of work to load, 120 of cooking alone, and two to unload. Any station allows
it, and both numbers go from 1 to 999.
- Loading and unloading are each a task, with the usual rules for doors. Only its own cook unloads a
  dish, at that very station. It never burns.
- A station is **full** from the turn after loading through the last turn of unloading. The maps show
  Ov~ while it cooks and Ov! once it's ready. Colleagues neither head for it nor queue at it.
- As each turn starts, a cook who isn't in the middle of a task looks at their first two unserved
  orders. They take the first that's ready to unload, or else the first that isn't cooking and has a
  station in reach that isn't full. With neither, they're **idle**. This binds you too.
- A ready dish is **left in** while every station in its cook's reach for its next stage is full. Its
  order is passed over as if it were still cooking, and Walk lists it as "2 Pie: ready, but Rack is
  full". A station that's merely in use holds nothing up. An unloading that has begun is finished,
  and nothing is reserved, so the cook carries the dish if the next station fills meanwhile.
- A dish whose next stage names the station that it's in, as in `Grill*1+5, Grill*1+5`, is never left
  in. It's unloaded and goes on as usual, and the station isn't kept for it.
- Ready dishes that wait only for each other's stations are a **jam**, as when a Pie in the Oven
  needs the Rack and a Loaf on the Rack needs the Oven. So that the rush ends, one of them comes out
  anyway: the lowest-numbered cook's, and the earlier of their two.
- **Idle cooks yield to all the others,** whatever their numbers. A colleague stays put, and you may
  walk, unless you've been squeezed past in that turn. Standing still counts as idle, and not as a wait.

## The baseline
Compare's "before" is the **baseline**, which is saved with the plan. A new kitchen has none. Once it
can cook the orders, its layout becomes the baseline as soon as you look at Compare, walk a turn or
carry something. For a carry, that's the layout from before the move. No other edit sets one.

Once Compare has shown a baseline, only b and s there, or undoing them, change it. Until then,
undoing the carry that set it takes it back. Looking and walking leave nothing to undo.

If only the baseline can't cook the orders, as after you rename a station, Compare says why. To keep
it, press s, correct it in Layout, and press s in Compare again. To discard it, press b.

## Doors
A station that you add gets a door if any of that name, in either layout, has one. It opens where one
press of d would put it: onto the first of north, east, south and west that's floor, if any is.
Renaming leaves a door as it is.

A door is remembered only while a station of that name with a door is left in either layout. So if
you clear the only Oven before there's a baseline, and add it again, it has no door until you press d.

A missing door can look like a saving. So while some stations of a name have one and others don't,
counting both layouts, Compare adds "Not every Oven has a door." It gives the first such name
alphabetically.

## If it says "Not saved"
A save can fail, as when another run has changed the file. If a run ends that way, by q, a signal
that it can handle or a closed terminal, it writes the plan to a new file beside the first. For
mine.json that's mine.json.unsaved-1, or the lowest number that's free, and it opens like any plan.
The plan is also printed, with a message that names the file.

If that file can't be written either, as on a full disk or in a read-only folder, the plan is only
printed. **Closing the terminal then loses it,** so quit with q, and copy it from the screen.

## The files that it uses
The program reads and saves your plan's file, and may write an unsaved plan beside it. Even so,
package.stet allows it to edit **any file**. That's because a plan can be in any folder, and a limit
there has no way to name a new file beside the one that you give.

Two claims, which the compiler checks, keep the program to its own files. One in src/main.stet says
that only three functions use files at all: those that open a plan, save it and keep an unsaved one.
One in src/storage.stet says that the last of those can only create a new file. Which names those
three use is only tested. The program can't use the network or run other programs.

## What's proved, and what's only tested
A rule that's *proved* has been checked for every possible kitchen and every move. One that's only
*tested* has held in the examples that were tried.

It's proved that a dish advances only at the right station and in recipe order, that cooks never
share a square or step onto a counter or an open door, and that colleagues take a shortest open
route. It's also proved that both layouts get identical orders, and that each cook's steps and waits
are counted exactly.

Reading what you type, editing, saving, adding up the totals and drawing the screens are only tested.
So is the rule that every rush comes to an end. No proof can say that real cooks will walk as these
ones do.

### The proofs in detail
These rules are proved, for any moves in any kitchen:
- Each order goes to its own cook, with every stage of its recipe once and in order. A dish advances
  only at its next station, one turn of work at a time.
- Cooks move one square at a time, stay on the floor, never share a square, and never step onto an
  open door.
- A station serves one cook at a time. An oven's door is open during the work and for two turns
  after, and a square is clear only once every door onto it has shut.
- In no turn does a cook work on a square that an open oven door covers.
- A station holds one dish at most. After a loading, the next task there is that dish's unloading, by
  its own cook, after its whole cooking time. Nothing else is ever unloaded.
- As each turn starts, each cook who isn't in the middle of a task takes an order by the rule above,
  or is idle. That costs them nothing, and nobody becomes idle or stops being so during a turn.
- A dish is left in only if it's ready, its unloading hasn't begun, its own station won't do for its
  next stage, and those in reach that would are all full. Every such dish is left in, except to end
  a jam, and the dishes that stay in never make one.
- A task that's begun goes on, and a legal step or turn of work never becomes a wait.
- Cooks move in order of their numbers, with the idle ones last. A cook squeezes only past one who's
  later in that order, after a wait, and never past one who's in the middle of a task.
- Each turn of each cook is counted once: as a step if they moved, as work if their dish advanced,
  and otherwise as an idle turn if they were idle, or a wait if they weren't.
- An idle colleague stays put, unless someone squeezes past. No colleague heads for a station that's
  full with another order.
- A colleague takes a shortest open route to a square where they could begin their task now, or else
  to any square at their station. With no open route to either, they take the route that would be
  shortest in an empty kitchen, and queue at what's in the way. In a tie they prefer a clear square,
  and then north, east, south, west.
- In a walk, your moves go to cook 1 alone. Every other move, and every move in a comparison, is
  chosen as a colleague's.
- The walk and the comparison are always of the current layouts and orders, after an undo too, and
  both sides of a comparison have identical tasks. An edit or an undo restarts the walk.
- An undo brings back the layout and the orders from before the edit. It leaves alone a baseline
  that Compare has shown, unless it undoes b or s. Keeping track of what was shown, and of which
  edits were b or s, is only tested.
- A map's view is always within its room. If there's space to show a square at all, each scroll
  toward a hidden one brings it one square nearer.
- Once the screen has closed, the plan is saved, or else the program tries to keep it in a new file.
  For that it uses only a library call that refuses a name that's taken.

### Where the proofs stop
- They start from the plan as the program has read it. Reading a recipe's stations and times from
  what you type, and reading the plan's file, are only tested.
- They take as given which squares are floor, where a station and its door are, which way each
  direction points, and that a cook leaves after their last task. Those are only tested.
- They don't rule out a crash. Indexes and arithmetic are checked as the program runs, which also
  checks that each order has a recipe and each cook a way to their station.
- The stations in a cook's reach are found once, from where they start. It's only tested that
  walking never changes them.
- They don't say that a rush finishes. It's only tested that each loaded dish comes out and every
  replay ends.
- Two decisions are only tested: whether a layout can cook the orders at all, and which dish of a
  jam comes out.
- They end at each cook's counts. The totals, the worn paths, your own row in Compare and the rest
  of the screens are only tested. So are what each key does, editing, a new station's door,
  choosing the baseline, taking turns back, saving, and the name and contents of an unsaved plan's
  file.
- The rest of scrolling is only tested: the marks on the border, following a cook, keeping Compare's
  two maps together, and leaving the plan and the counts alone.

### The tests
The tests play random kitchens beside a plain version of the rules, in src/plain_rush.tests. They try
saving with a power cut or a disk error at each step, and from three runs at once. To check
the proofs and run the tests, use `stet prove --thorough` and `stet test --thorough --scripts`.

## How long it takes
A cafe's comparison is immediate. One with 12 cooks and 500 orders on 40 by 30 squares takes a few
seconds, or 7 to 12 if every dish cooks alone for 999 turns, or three minutes if every stage is 999
turns of work. The keys keep working meanwhile. Taking a turn back replays the walk, so in that
kitchen it takes about half a second after 2,000 turns.
