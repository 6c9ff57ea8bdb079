# Reviews

## 2027-01-08, at 0c06f55
**No bug found.**

### What was tried
- **The rules.** A separate model of README.md's and NOTES.md's rules, with its own way of finding
  jams, was run beside the program on 12,000 drawn plans of up to 7 cooks. About half began with 150
  random moves for cook 1. Both refused the same 3,959 plans. The other 8,041 all ended, on the same
  turn and with the same four counts for each cook. Of those, 4,527 had a jam and 3,693 left a dish in.
- **The screens,** in the built program: README.md's example, the ticket's cases 1 and 8, a jam walked
  a turn at a time, taking turns back, swapping and replacing the baseline and undoing both, removing
  every order and getting them back, a 16-stage recipe, and long names with accents, quotes and wide
  characters.
- **Random keys.** 30 runs of 750 keys each, with the terminal resized down to one row or column, all
  ended cleanly, and each plan opened again.
- **The file:** empty, cut short, a folder, in a missing folder, behind a link or a dangling link,
  changed by a second run, and with the terminal closed just after an edit.
- **Size:** the hotel of test/run.stet, with 12 cooks and 500 orders, and times of up to 999 turns.

### For the owner to decide
Each of these keeps to the written rules, but could hurt a user.

1. **A second oven can make a layout look much worse.** Cook 1 has `Glaze: Oven*2+3, Oven`, and cook 2
   has `Roast: Oven*2+200`. In the ticket's symbols:

       #v###C    #v#v#C
       ..1.2.    ..1.2.
       ......    ......

   With one oven, the Glaze is served on turn 8, and the crew is idle for 208 turns. With two, it's
   served on turn 207, and they're idle for 402. Its own oven counts as full, so it's left in until
   the Roast comes out of the other. Should a dish come out when its own station would do next?
2. **Edits that can't be saved are lost if the terminal is closed.** Open one file in two runs, edit it
   in the first, and add a recipe in the second. That shows "Not saved", and has no key to save
   elsewhere. q would print the plan, but after closing the terminal the recipe is nowhere. Should
   such a plan go to a second file?
3. **Holding Backspace stalls a long walk.** In the hotel after 2,000 turns, 90 presses, which is about
   three seconds of holding the key, took 49 s to work through.
4. **Long tasks make a large comparison slow.** The hotel takes 5 s as it is, 21 s with `*120` and
   `*300` for each recipe's first two stages, and 177 s with `*999` for all four. No real rush is
   likely to be as long as that last one.
5. **Which dish of a jam comes out** is still NOTES.md's open question. The program does as NOTES.md
   says. That dish is carried and frees its station, which is what the ticket set out to stop, and
   neither Walk nor Compare says that it happened. To see it, give cook 1 `Loaf: Rack*1+12, Oven*2+3`
   and a Pie in the ticket's kitchen A: the Loaf comes out on turn 14, while the Oven is full.
