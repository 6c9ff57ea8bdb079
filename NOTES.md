# Notes

## Open questions
None.

## Rules that must always hold
1. A dish advances only at the right station, and in recipe order.
2. Nobody walks through a counter or onto an open oven door, and no two cooks share a square or
   use one station at once.
3. Colleagues take the shortest open route, and a fixed rule says who yields: an idle cook to one
   who isn't, and otherwise the higher number.
4. The counts are exact: each turn of each cook is one step, wait, turn of work or idle turn.
5. A comparison gives both layouts identical orders. It and the walk are always of the current plan.
6. A replay always ends with every dish served. Cooks never jam for good.
7. What I entered is there when I come back, and a file that can't be read is never overwritten.
8. Scrolling can bring every square into view, and never changes the plan, the baseline or a count.
9. In no turn does a cook work on a square that an open oven door covers.
10. A station holds one dish at most, and it comes out only by its own cook, after its whole cooking
    time.
11. A dish that's left in keeps its station full until its own cook has unloaded it.
12. Leaving dishes in changes no count of a rush in which no ready dish ever finds its next stations
    all full.
13. A ready dish is never left in if its own station would do for its next stage.
14. A baseline that Compare has shown changes only when I replace it, swap it or undo one of those.
15. Keeping an unsaved plan never overwrites any file.

## Other rules
The owner has settled these:
- The program walks every cook in a comparison. Her own counts are shown beside those.
- The lower number has the right of way, and she is cook 1.
- All orders are there at the start, and each names its cook.
- A colleague with no open route heads straight for their station, and may wait at a door on the way.
- Once every dish in a jam is ready, just one comes out and is carried: the lowest-numbered cook's,
  and the earlier of their two. A dish that only waits behind a jam stays in.

The maps:
- A map's border has ◀, ▲, ▶ or ▼ on just the sides where squares are hidden, clear of its title.
  The line of keys then names the keys that scroll, and fits 80 columns. To fit, Compare's leaves
  out b and s during a replay, though they still work. Layout has no scrolling keys to name.
- Walk's map follows the lowest number who's still in the kitchen, and both of Compare's follow that
  cook in Now. Layout's always follows its cursor.
- A full station shows the first two columns of its name, and then ~ or !.
- Compare's maps have the same square at their top left, except that a smaller room's stops at its
  own walls.
- Scrolling moves one square from what's shown, and stops at the walls. The view is within the room
  after a resize, a swap or an undo too.
- A scrolled map goes back to following at r, on leaving the screen, and in Walk when a turn is
  played or taken back. A key that moves nothing and plays no turn neither starts nor stops following.

Dishes that cook alone:
- `Oven*2+120` is a task of two turns to load, 120 turns of cooking, and a task of two to unload at
  that very station. Each number is from 1 to 999. It may have spaces around it, but no sign.
- A station is full from the turn after loading through the last turn of unloading. For any other
  order it's then in use, so trying it costs the owner a wait, and colleagues ignore it.
- As each turn starts, a cook who isn't in the middle of a task takes one of their first two unserved
  orders: the first that's ready to unload, or else the first that isn't cooking and has a station
  in reach that isn't full. With neither, they're idle for that whole turn.
- A ready dish is left in while every station for its next stage that its cook could reach is full,
  unless that stage names the station that it's in, or it's the one that ends a jam. That's decided
  as each turn starts, and its order is then passed over as if it were cooking. An unloading that
  has begun is finished, and nothing is reserved.
- Idle cooks move last. A turn in which one doesn't move is idle, and isn't a wait for squeezing.
  A wait in the turn before still allows a squeeze, even if it was for another order.
- When she's to unload, only the station with her dish is her next station. When she's idle, none is.
  So walking into any other costs no turn.
- An idle cook has no order in Walk's table, and she has no ticket. A cook who waited at a station
  and then switches orders is "heading for" the new one.
- A dish is listed as ready, and its station has a !, until its unloading has ended. Only while it's
  left in does the list add "but Rack is full", so never for one that's coming out to end a jam.

The rest:
- A cook leaves the kitchen once all their orders are served. One with no orders doesn't come in.
- A cook who has begun a task stays until it's done. A task takes from 1 to 999 turns.
- A door may open onto a cook who's only standing there. They can stay or step off, but can't squeeze
  anyone onto it.
- Trying to work at their station from under a door costs a cook a wait, "waiting for an oven door".
  Trying an oven while cook N works on its door's square is "waiting for cook N". If several things
  are in the way, a door is named first, then a cook, and then a station that's in use.
- Between equally short routes, a colleague prefers a free square, and then north, east, south, west.
- Stations that share a name stand in for each other, and a colleague goes to the nearest square
  from which they could begin now. If none is in reach, they go and wait beside the nearest station.
- Walking into a wall or a counter costs the owner no turn. Walking into a cook or an open door, or
  working in the wrong place, costs a wait. Walking into her next station works at that very one,
  unless it's an oven, and costs a wait if it's in use.
- Beside two free stations of one name, Space and a colleague take the first in reading order.
- The first layout that's compared, walked or rearranged, while it can cook the orders, becomes the
  baseline. Undoing that rearrangement takes the choice back, unless Compare has shown that layout
  as "before". No undo takes back one made by a walk or a look.
  If the baseline can't cook later orders, there's no comparison until she corrects or replaces it.
- Any edit restarts the walk. Walks and the undo history aren't saved, but both layouts are.
- A typed station name takes the spelling that either layout or a recipe already has, whatever its
  case. In a file that's written by hand, names have to match exactly.
- If an undo or a swap takes away the thing that she's carrying, she's left empty-handed.
- An oven that's moved turns its door if that side is blocked.
- Compare's warning about doors is there during a replay too, and when there's no comparison. Its
  alphabetical order ignores case and accents.
- A save that fails is shown, and tried again with the plan as it then is.
- If something else changes the file during a run, it isn't overwritten. A plan that can't be saved
  is printed at the end, and the exit code is 1 unless a signal ended the run. It's first written to
  FILE.unsaved-N, with the lowest N that no file, folder or link has.
