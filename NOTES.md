# Notes

## Open questions
- **Who walks the owner's cook in a comparison?** Her keystrokes mean nothing once a station has
  moved, so the program walks every cook in both layouts. Her own counts are shown beside those.
- **Who yields?** The spec only asks for a fixed rule. Here the lower number has the right of way,
  and the owner is cook 1.
- **When do orders arrive?** The spec speaks of a stack, so all of them are there at the start, and
  each names its cook.

## Rules that must always hold
1. A dish advances only at the right station, and in recipe order.
2. Nobody walks through a counter or onto an open oven door, and no two cooks share a square.
3. Colleagues take the shortest open route, and the same cook always yields.
4. The counts are exact: each turn of each cook is one step, one wait or one turn of work.
5. A comparison gives both layouts identical orders.
6. A replay always ends with every dish served. Cooks never jam for good.
7. What I entered is there when I come back, and a file that can't be read is never overwritten.
