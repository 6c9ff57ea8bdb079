# Notes

## Open questions
None.

## Rules that must always hold
1. A dish advances only at the right station, and in recipe order.
2. Nobody walks through a counter, or steps onto or works on a square that an open oven door covers.
   No two cooks share a square or use one station at once.
3. Colleagues take the shortest open route, and a fixed rule says who yields: an idle cook to one
   who isn't, and otherwise the higher number.
4. The counts are exact: each turn of each cook is one step, wait, turn of work or idle turn.
5. A comparison gives both layouts identical orders. It and the walk are always of the current plan.
6. A replay always ends with every dish served. Cooks never jam for good.
7. What I entered is there when I come back. A file that can't be read is never overwritten, and
   keeping an unsaved plan overwrites no file at all.
8. Scrolling can bring every square into view, and never changes the plan, the baseline or a count.
9. A station holds one dish at most. Even if that dish is left in, the station is full until its own
   cook has unloaded it, after its whole cooking time.
10. A ready dish is never left in if its own station would do for its next stage.
11. A baseline that Compare has shown changes only when I replace it, swap it or undo one of those.

## Other rules
These are the ones that neither SPEC.md nor README.md gives. "She" is the owner, who walks cook 1.

The rush:
- All orders are there at the start, and each names its cook.
- A cook leaves the kitchen once all their orders are served. One with no orders doesn't come in.
- A door may open onto a cook who's only standing there. They can stay or step off, but can't squeeze
  anyone onto it.
- Stations that share a name stand in for each other. Beside two free ones, Space and a colleague
  take the first in reading order.
- An idle turn isn't a wait for squeezing. A wait in the turn before allows a squeeze even if the
  cook is now idle, or it was for another order.
- Whether a dish is left in is decided as each turn starts. One that only waits behind a jam stays in.

Walk:
- Walking into a wall or a counter costs her no turn. Walking into a cook or an open door costs a
  wait. So does trying to work in the wrong place, under a door, or at a station that's in use or full.
- Walking into a station for her task tries to work at that very one, unless it's an oven. Walking
  into any other costs no turn. When she's to unload, only the station with her dish is for her task,
  and when she's idle, none is.
- A cook who tries their station from under a door is "waiting for an oven door". One who tries an
  oven while cook N works on its door's square is "waiting for cook N". If several things are in the
  way, the table names a door first, then a cook, and then a station that's in use or full.
- If the stations for her task that she's beside are all full, her advice says so, whatever else is
  in the way.
- An idle cook has no order in the table, and she has no ticket. A cook who waited at a station and
  then switches orders is "heading for" the new one.
- A dish is listed as ready, and its station has a !, until its unloading has ended. Only while it's
  left in does the list add "but Rack is full", so never for one that's coming out to end a jam.

Editing:
- Plain work takes from 1 to 999 turns. A number in a recipe may have spaces around it, but no sign.
- A typed station name takes the spelling that either layout or a recipe already has, whatever its
  case. In a file that's written by hand, names have to match exactly.
- If an undo or a swap takes away the thing that she's carrying, she's left empty-handed.
- An oven that's moved turns its door if that side is blocked.

Compare:
- Her latest counts in each layout, for the current orders, are shown beside the autopilot's.
- Undoing a carry leaves the baseline that it set if Compare has shown that same layout as "before"
  at any time in this run.
- The warning about doors is there during a replay too, and when there's no comparison. Its
  alphabetical order ignores case and accents.

The maps:
- The marks on a map's border keep clear of its title. While there are any, the line of keys names
  the keys that scroll, and fits 80 columns. To fit, Compare's leaves out b and s during a replay,
  though they still work. Layout has no scrolling keys to name.
- Walk's map follows the lowest number who's still in the kitchen, and both of Compare's follow that
  cook in Now.
- A full station shows the first two columns of its name, and then ~ or !.
- Compare's maps have the same square at their top left, except that a smaller room's stops at its
  own walls.
- Scrolling moves one square from what's shown, and stops at the walls.
- Taking a turn back makes a scrolled map follow again. A key that moves nothing and plays no turn
  neither starts nor stops following.

Saving:
- Walks and the undo history aren't saved.
- A save that fails is shown, and tried again with the plan as it then is.
- If something else changes the file during a run, it isn't overwritten.
- A run that ends with its plan unsaved exits with 1, unless a signal ended it.
- A name such as FILE.unsaved-1 isn't free if a file, a folder or a link has it.
