# Notes

## Open questions
- **Who walks the owner's cook in a comparison?** Her keystrokes mean nothing once a station has
  moved, so the program walks every cook in both layouts. Her own counts are shown beside those.
- **Who yields?** The spec only asks for a fixed rule. Here the lower number has the right of way,
  and the owner is cook 1.
- **When do orders arrive?** The spec speaks of a stack, so all of them are there at the start, and
  each names its cook.
- **Should a colleague go round a door to join a queue?** If every square beside their station is
  taken, no route is open, so they head straight for it and may wait at a door on the way. They
  could take an open route to the back of the queue instead, which would change the counts.
- **Should a door wait for the square to be clear?** Here it opens even onto a cook, who may stay
  there and begin a task. If the oven's cook had to wait, tight layouts would show more waits.
- **Should the maps scroll by hand?** They follow a cook, and nothing marks a map that's cut off. At
  80 by 24, Compare shows 12 by 10 squares, so the rest of a larger kitchen's worn paths need a
  larger terminal.

## Rules that must always hold
1. A dish advances only at the right station, and in recipe order.
2. Nobody walks through a counter or onto an open oven door, and no two cooks share a square or
   use one station at once.
3. Colleagues take the shortest open route, and the same cook always yields.
4. The counts are exact: each turn of each cook is one step, one wait or one turn of work.
5. A comparison gives both layouts identical orders. It and the walk are always of the current plan.
6. A replay always ends with every dish served. Cooks never jam for good.
7. What I entered is there when I come back, and a file that can't be read is never overwritten.

## Other rules
- A cook takes their own orders one at a time, from the top, and leaves the kitchen after the last.
  A cook with no orders doesn't come in.
- A cook who has begun a task stays until it's done. A task takes from 1 to 999 turns.
- A cook on whose square a door opens can step off it, but can't squeeze anyone onto it.
- Between equally short routes, a colleague prefers a free square, and then north, east, south, west.
- Stations that share a name stand in for each other, and a colleague goes to the nearest free one.
  If no free one is in reach, they go and wait beside the nearest that's in use.
- Walking into a wall or a counter costs the owner no turn. Walking into a cook or an open door, or
  working in the wrong place, costs a wait. Walking into her next station works at that very one,
  unless it's an oven, and costs a wait if it's in use.
- Beside two free stations of one name, Space and a colleague take the first in reading order.
- The first layout that's walked or rearranged, while it can cook the orders, becomes the baseline.
  Undoing that rearrangement takes the choice back, but no undo takes back one made by a walk.
  If the baseline can't cook later orders, there's no comparison until she chooses a new one.
- Any edit restarts the walk. Walks and the undo history aren't saved, but both layouts are.
- A typed station name takes the spelling that either layout or a recipe already has, whatever its
  case. In a file that's written by hand, names have to match exactly.
- If an undo or a swap takes away the thing that she's carrying, she's left empty-handed.
- An oven that's moved turns its door if that side is blocked.
- A save that fails is shown, and tried again with the plan as it then is.
- If something else changes the file during a run, it isn't overwritten. A plan that can't be saved
  is printed at the end, and the exit code is 1.
