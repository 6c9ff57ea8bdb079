# Reviews

## 2027-01-08, at 0c06f55
**No bug found.**

### What was tried
- **The rules.** A separate model of README.md's and NOTES.md's rules, with its own way of finding
  jams, was run beside the program on 12,000 drawn plans of up to 7 cooks. About half began with 150
  random moves for cook 1. Both refused the same 3,959 plans. The other 8,041 all ended, on the same
  turn and with the same four counts for each cook. Of those, 4,527 had a jam and 3,693 left a dish in.
- **The screens,** in the built program: README.md's example, the ticket's cases 1 and 8, a jam walked
  a turn at a time, taking turns back, swapping and replacing the baseline and undoing both, removing
  every order and getting them back, a 16-stage recipe, and long names with accents, quotes and wide
  characters.
- **Random keys.** 30 runs of 750 keys each, with the terminal resized down to one row or column, all
  ended cleanly, and each plan opened again.
- **The file:** empty, cut short, a folder, in a missing folder, behind a link or a dangling link,
  changed by a second run, and with the terminal closed just after an edit.
- **Size:** the hotel of test/run.stet, with 12 cooks and 500 orders, and times of up to 999 turns.

### For the owner to decide
Each of these keeps to the written rules, but could hurt a user.

1. **A second oven can make a layout look much worse.** Cook 1 has `Glaze: Oven*2+3, Oven`, and cook 2
   has `Roast: Oven*2+200`. In the ticket's symbols:

       #v###C    #v#v#C
       ..1.2.    ..1.2.
       ......    ......

   With one oven, the Glaze is served on turn 8, and the crew is idle for 208 turns. With two, it's
   served on turn 207, and they're idle for 402. Its own oven counts as full, so it's left in until
   the Roast comes out of the other. Should a dish come out when its own station would do next?
2. **Edits that can't be saved are lost if the terminal is closed.** Open one file in two runs, edit it
   in the first, and add a recipe in the second. That shows "Not saved", and has no key to save
   elsewhere. q would print the plan, but after closing the terminal the recipe is nowhere. Should
   such a plan go to a second file?
3. **Holding Backspace stalls a long walk.** In the hotel after 2,000 turns, 90 presses, which is about
   three seconds of holding the key, took 49 s to work through.
4. **Long tasks make a large comparison slow.** The hotel takes 5 s as it is, 21 s with `*120` and
   `*300` for each recipe's first two stages, and 177 s with `*999` for all four. No real rush is
   likely to be as long as that last one.
5. **Which dish of a jam comes out** is still NOTES.md's open question. The program does as NOTES.md
   says. That dish is carried and frees its station, which is what the ticket set out to stop, and
   neither Walk nor Compare says that it happened. To see it, give cook 1 `Loaf: Rack*1+12, Oven*2+3`
   and a Pie in the ticket's kitchen A: the Loaf comes out on turn 14, while the Oven is full.

## 2027-01-08, at fd61378
**No bug found.** This review looked where the one above didn't, all in the built program.

### What was tried
- **Editing.** 900 runs of up to 80 drawn edits, undos, swaps and walks were checked against a
  separate model. Each saved file had the right layout, baseline, recipes and orders.
- **Hidden panics.** The terminal library survives a panic in a screen and prints it at the end, so a
  clean exit doesn't rule one out. None of those 900 runs, or the 275 below, printed one.
- **What Walk shows.** 275 drawn rushes were read off the screen, for 14,281 turns in all. The worn
  paths, the waits on each square, the totals, the countdowns, the advice to work or be idle, and
  Compare's "by hand" row all agreed with what the cooks were seen to do.
- **Stopping.** An edit was kept after SIGTERM, SIGINT, SIGHUP and SIGQUIT, and after Ctrl-Z and then
  `fg`, `kill` or closing the terminal. Saving went on under a dialog, a held key and a replay.
- **The file:** odd and long names, a hard link, one renamed or spoiled and put back during a run, a
  byte-order mark, UTF-16, misspelled fields, and numbers at and past their limits.
- **The screens:** pasting, paging through nine cooks, a bakery's long recipe, and no color.
- **Size:** adding 2,000 orders by key took 4 s, and all were undone. Growing the room to 200 by 200
  took 3 s. Either comparison took a second or less.

### For the owner to decide
Each of these keeps to the written rules, but could hurt a user. The five above are still open.

1. **A small saving may be luck, and Compare doesn't say so.** Against its own mirror image, left to
   right, the sample gives "26 fewer steps and 7 more waits. Done on turn 166, against 172 before",
   though every distance is the same. Adding a second Sink two squares right of Coffee, in place of
   a counter, gives "40 more steps and 19 more waits", and ends on turn 201. Of the 270 ways to put
   a second Fridge, Grill, Prep, Sink, Coffee or Pass on a counter, 45 add steps. Should Compare or
   README.md warn against buying counters for a difference of this size?
2. **Renaming a station leads her to throw the baseline away.** Move the fridge as README.md says.
   Rename Grill to Griddle, in Layout and in the Burger. Compare says "Press b to make the current
   layout the baseline". After b and q, the first layout is gone for good. Pressing s, renaming it
   there too and pressing s again keeps the comparison, but nothing tells her that.
3. **An oven can be left with no door, and no warning.** d is listed as "turn its oven door", but
   one press on the sample's Oven removes the door, and Compare reports "20 fewer steps". A second
   Oven that's added with s has none either. Just left of the Grill, it gives "22 fewer steps and 1
   more wait", against "44 fewer steps and 6 more waits" once it has a door.
4. **In a new kitchen, looking at Compare doesn't keep the layout.** In a new file, type `cllll`, add
   a Grill, the recipe `Toast: Grill*2` and an order. Compare shows 3 steps under "before". Add a
   second Grill two squares left of the first. Compare now shows 1 under "before", and says "The
   layouts are the same", since she hasn't walked or carried anything.
5. **A rush that ends at an oven hides the waits at its door for good.** In the kitchen below, with
   one order of `T: Oven`, type `l...l` and Space. The finished map shows the open door over the
   square with all three waits. That hid some waits in 8 of the 275 drawn rushes.

       #v##
       1...
