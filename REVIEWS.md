# Reviews

## 2027-01-09, of 6e606f1 (after `avoid`)

### Bugs
Both were seen in the built program, at 80 by 24. Both need `avoid`, and a suggestion that's followed
by the arrow keys. Enter walks the way that's shown.

**1. Following the suggestion can send the dog up and down between two squares.**

    date: 2027-07-15
    latitude: 34
    start: 10:00
    avoid: 70
    ,=,,,T
    ###.#W
    =,=,,3
    H,.#..

- Input: press `w`, which suggests `ENNENEEES`. Then always take the suggestion's first step.
- Right: she gets to the water in about 9 steps. Rule 4 says that a suggestion never doubles back,
  and no owner would want to be told to pace in the sun.
- Seen: after `EN`, the suggestion is to go back south. From there it's north again, and so on.
  After 61 steps and 10 minutes, all sunny, the dog was still beside home, with a load of 212 where
  48 had been shown. Run without the screen, it was still going at 120 steps.
- How often: long loops are rare (3 of about 177,000 random blocks). On the sample, 10 of about
  20,000 suggestions led her back onto a square that she had left.

**2. A way that's shown with no hot steps gains one while she follows it.**

    date: 2027-07-15
    latitude: 34
    start: 16:00
    avoid: 50
    .T.TT,
    ,,TT,,
    H#,_#3
    ,#..W=

- Input: press `w`, which suggests `NEEESSE` with no hot steps. Take its first step, north, and then
  follow what's suggested, by the arrows or by Enter.
- Right: she gets to the water with no hot steps, as she does by Enter from home. Rule 13 and the
  ticket say that the hot steps shown for a way are exactly those that walking it takes. Nothing
  changed but a step along it, and the rest of it still has none.
- Seen: after that step, the suggestion is `EEEESS`, over asphalt of heat 66. The screen does then say
  that it has 1 hot step, but the way with none is no longer offered.
- On the sample, add `avoid: 45` and run with `--start 17:10`. Walk 3 south, 17 east and 3 north, and
  press `h`: no hot steps. Follow it west and south: 1 hot step.
- How often: on the sample, 314 of about 20,000 suggestions took more hot steps than were first shown.

### For the owner to decide
These look deliberate, or are in the notes, but each could hurt.
1. **`avoid` gives way to load** (the open question in NOTES.md). On `H#W` over `...` at 15:00 with
   `avoid: 70`, `w` crosses the asphalt for a load of 23. The way round has no hot steps, and 38. She's
   told that there's such a way, but isn't shown it. The ticket says "I'd sooner go round".
2. **A note without a semicolon becomes towers.** At noon, the line `main street` below `H####` turns
   sunny asphalt of heat 93 into shade of 12. The towers are drawn, but there's no warning.
3. **A row of only spaces is dropped**, although a space is land that can't be walked on. With `H,,`,
   three spaces and `,,W`, `w` leads straight across the gap.
4. **A save doesn't notice that the map or the route in the file has changed.** Walk `EE` on `H..`.
   In an editor, change the map to `H=` over `..`, and type `route: SEPPW`. `s` says "Saved.", and has
   replaced her typed route with `EE`, which that map blocks. If the file has been emptied, `s` says
   "Saved." too, and leaves a file with no map.
5. **`q` doesn't ask about a walk that `r` has cut to nothing**, so an unsaved walk that mending the
   map would bring back is lost.

### What else was tried, with no bug found
- Following about 33,000 suggestions without `avoid`: none doubled back.
- About 57,000 suggestions with `avoid` on small blocks, against every way that keeps rule 4. Each
  had the fewest hot steps, and two were about a point over the least load.
- About 30,000 plans, made and followed on small blocks, at any latitude and at extremes of pace and
  square: no panic.
- Sketches with a byte-order mark, CR LF, no last newline, control characters, bad values, one square
  or nothing, and dates at the calendar's ends. Saves through a symbolic link, and to a deleted file.
- On 500 by 500 squares: `h` with `avoid` (2 s), stopping a time-lapse with that way shown (2 s), `c`,
  and a plan of 120 minutes. Screens from 1 by 1 to 80 by 24, and a long error beside a warning.

## 2027-01-09, of 842501d (a second look)

The code is as it was for the review above, so its two bugs are still open.

### Bugs
**1. Beside a row of towers, heat jumps about twice as far as README.md says it can.** It's a small
bug, and it was seen in the built program.

    date: 2027-07-15
    latitude: 34
    start: 13:30
    pace: 60
    ======H
    ======#
    =
    =
    =
    z=z=z=z=z=z=z

- Input: walk south, and then press space five times.
- Right: the asphalt is in the sun all that time, so its heat climbs steadily. The same ground,
  simulated second by second, has 31, 32, 33, 34, 35 and 36. README.md says that between tall
  buildings heat "can be out by about 8 points either way, and can jump by 9" in a minute.
- Seen: 28, 28, 45, 45, 45 and 34. That's a jump of 17, an error of 12, and a fall of 11 in full sun.
  Hot steps and loads are counted from these numbers.
- How often: it takes several towers with gaps between. In a copy of the heat model, heat was also
  up to 12 too low beside such rows. On a grid of 20-storey blocks, it kept to README.md's figures.

### For the owner to decide
1. **On plain streets, a plan falls short although a full one is easy to see.** NOTES.md allows it, and
   she's told, but the dog gets less of a walk. Take two blocks of `2`, each 16 wide and 10 deep, with
   one square of `.` around and between them. Home is the fourth square of the top row. The date is
   2027-07-15, the latitude is 34, and nothing else is set.
   - At 20 minutes, `l` plans 112 steps of the 120. A walk of 120 keeps the rules: round the west
     block, with a spur of 32 steps out and back round the east one.
   - At 25 minutes it plans 146. At 30 it plans only 138, and is "7 minutes short". Twice round the
     outside is exactly 30 minutes, and never turns back.
   - Asking for more minutes gave a shorter plan on 8 of 14 such street grids. It does on the sample
     too: 630 steps at 110 minutes, and 624 at 115.
2. **`w` leads away from home, though the dog drinks there.** On `H,`, 20 of `#` and `W` at 13:00, walk
   east and press `w`. It suggests 21 steps across the asphalt, with a load of 327. Home is one step away.
3. **A tree typed as `t` is a tower of 29 storeys.** On `tH##########` at 16:00, walking east has a load of
   50, and with `T` it has 104. The tower is drawn, but there's no warning. `y` and `w` are towers too.
4. **Two copies of the program write over each other's route.** Both say "Saved.", and the one whose
   route is gone then quits without asking. This is the earlier review's item 4, by another road.

### What else was tried, with no bug found
- The sunny steps and loads of `c`, at all 24 hours, against a separate model that casts shadows
  another way. They agreed on 200 random maps of up to 60 by 50, with ragged rows, at any latitude, and
  with various dates, `noon`, `square` and `pace`.
- The command line: options before the map, a southern latitude, bad values, `-`, a folder, a map from a
  pipe, no terminal, `--new` on a file that's there, and today's date in another time zone.
- The terminal: Esc just before another key, other encodings of the keys, a paste, four signals, closing
  it during a time-lapse, and Ctrl-C during a plan on 500 by 500 squares.
- Two copies saving 50 times each at once. The file was whole, and nothing was left beside it. A save
  keeps the file's permissions, and leaves the old text under any other hard link.
