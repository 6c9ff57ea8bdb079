# Notes

## Open questions
None.

## Rules that must always hold
1. A dish advances only at the right station, and in recipe order.
2. Nobody walks through a counter or onto an open oven door, and no two cooks share a square or
   use one station at once.
3. Colleagues take the shortest open route, and the same cook always yields.
4. The counts are exact: each turn of each cook is one step, one wait or one turn of work.
5. A comparison gives both layouts identical orders. It and the walk are always of the current plan.
6. A replay always ends with every dish served. Cooks never jam for good.
7. What I entered is there when I come back, and a file that can't be read is never overwritten.
8. Scrolling can bring every square into view, and never changes the plan, the baseline or a count.
9. In no turn does a cook work on a square that an open oven door covers.

## Other rules
The owner has settled these:
- The program walks every cook in a comparison. Her own counts are shown beside those.
- The lower number has the right of way, and she is cook 1.
- All orders are there at the start, and each names its cook.
- A colleague with no open route heads straight for their station, and may wait at a door on the way.

The maps:
- A map's border has ◀, ▲, ▶ or ▼ on just the sides where squares are hidden, clear of its title.
  The line of keys then names the keys that scroll, and fits 80 columns. To fit, Compare's leaves
  out b and s during a replay, though they still work. Layout has no scrolling keys to name.
- Walk's map follows the lowest number who's still in the kitchen, and both of Compare's follow that
  cook in Now. Layout's always follows its cursor.
- Compare's maps have the same square at their top left, except that a smaller room's stops at its
  own walls.
- Scrolling moves one square from what's shown, and stops at the walls. The view is within the room
  after a resize, a swap or an undo too.
- A scrolled map goes back to following at r, on leaving the screen, and in Walk when a turn is
  played or taken back. A key that moves nothing and plays no turn neither starts nor stops following.

The rest:
- A cook takes their own orders one at a time, from the top, and leaves the kitchen after the last.
  A cook with no orders doesn't come in.
- A cook who has begun a task stays until it's done. A task takes from 1 to 999 turns.
- A door may open onto a cook who's only standing there. They can stay or step off, but can't squeeze
  anyone onto it.
- Trying to work at their station from under a door costs a cook a wait, "waiting for an oven door".
  Trying an oven while cook N works on its door's square is "waiting for cook N". If several things
  are in the way, a door is named first, then a cook, and then a station that's in use.
- Between equally short routes, a colleague prefers a free square, and then north, east, south, west.
- Stations that share a name stand in for each other, and a colleague goes to the nearest square
  from which they could begin now. If none is in reach, they go and wait beside the nearest station.
- Walking into a wall or a counter costs the owner no turn. Walking into a cook or an open door, or
  working in the wrong place, costs a wait. Walking into her next station works at that very one,
  unless it's an oven, and costs a wait if it's in use.
- Beside two free stations of one name, Space and a colleague take the first in reading order.
- The first layout that's walked or rearranged, while it can cook the orders, becomes the baseline.
  Undoing that rearrangement takes the choice back, but no undo takes back one made by a walk.
  If the baseline can't cook later orders, there's no comparison until she chooses a new one.
- Any edit restarts the walk. Walks and the undo history aren't saved, but both layouts are.
- A typed station name takes the spelling that either layout or a recipe already has, whatever its
  case. In a file that's written by hand, names have to match exactly.
- If an undo or a swap takes away the thing that she's carrying, she's left empty-handed.
- An oven that's moved turns its door if that side is blocked.
- A save that fails is shown, and tried again with the plan as it then is.
- If something else changes the file during a run, it isn't overwritten. A plan that can't be saved
  is printed at the end, and the exit code is 1.
