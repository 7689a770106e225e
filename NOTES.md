# Notes

## Open questions
None.

## Rules that must always hold
1. Each square is judged at the time my dog would reach it, counting every pause before it.
2. My sunny and shaded steps add up exactly to the length of my route.
3. Pavement that the sun has just left still counts as hot.
4. A suggested way home starts where I stand, can be walked, never doubles back, and ends at home.
   A fresh one is never hotter than the shortest way that it's shown beside, even with `avoid`.
5. A cooler hour always ranks ahead of a hotter one.
6. I'm never told that pavement is safe.
7. Saving a route never damages my sketch.
8. A save never puts into my sketch a date or a latitude that the program guessed.
9. If I spoil the map, read it, put it back and read it again, without changing my walk's moves, I
   have my whole walk.
10. A plan starts where and when my dog stands, can be walked, ends at home, and adds exactly the
    load that's shown for it, apart from rounding.
11. A plan has the full length, or I'm told that it's short. It never paces up and down.
12. A fresh plan is never hotter than a plain walk of the full length.
13. The hot steps that I'm shown for a way or a plan are exactly those that walking it takes.
14. A fresh suggestion never has more hot steps than the shortest way beside it.
15. Without `avoid`, no way or plan takes any account of hot steps.
16. Following a suggestion by the arrow keys gives exactly the walk that Enter would have, with the
    load and hot steps that I was shown.
17. A save never replaces a route that the program hasn't read, or writes one for a map that it hasn't
    read.
18. `q` never drops any part of an unsaved walk without asking.

## Other rules
- A step is judged when it ends. A pause is judged at the end of each of its minutes.
- A pause adds time and load. It isn't a step, and doesn't split an exposed stretch.
- The sun is highest at 12:00, unless the sketch's `noon` says otherwise. There's no time zone.
- Steps after sunset count as shaded.
- A square is sunny or shaded as its center is. A tree always shades its own square.
- Nothing beyond the map's edge casts a shadow.
- Shade still gets some light from the sky, so shaded ground has some heat by day.
- Past light is sampled at about 90 moments, which are fixed by the clock. On the sample, and beside the
  row of towers in src/heat.tests, heat is within 4 points of following the light second by second, at
  every minute of the day. Elsewhere it can be further out.
- The map shows the dog's present time. The tally and the strip show each square as it was reached.
- Heat and load are rounded up on the screen. Ranks use the exact load, and equal loads share one.
- The compared hours are all on the chosen date, and keep the start's minutes past the hour.
- Changing the start, date or latitude judges the whole walk again. The start goes round the clock
  without changing the date, but a walk that passes midnight goes on into the next day.
- A cooler way may be of any length. Its length is shown beside the shortest way's, and she chooses.
- Of several shortest ways, the coolest is the one shown.
- Turning back, without the walk's pauses and loops, is suggested if it beats the ways that are found.
- A step along a suggestion leaves the rest as it was, and the last one puts it away. Any other change
  to the moves, start, date, latitude, map or `avoid` suggests afresh. The map includes its `noon`,
  `square` and `pace`. A key that changes none of those, even `r`, leaves the suggestion as it was.
- The shortest way is always from where the dog now stands. For as long as what's left of a suggestion
  has more load than that, by however little, the line below the map says so, beside any other news.
- The dog drinks whenever it's at a water stop or at home. Each step onto a `W` counts as a stop.
- Water takes no heat off a walk.
- A sketch has one saved route, which needn't end at home. Saving replaces it, and also writes the
  start. With no file, the route is kept until she quits.
- A save updates a `date` or `latitude` line that's in the file. It never adds a `date` line. It adds
  a `latitude` line only if, in this run, she gave `--latitude` or moved the latitude by a key. `r`
  isn't choosing one, and nor is a key that can't move it past a pole.
- Saving never changes the date or latitude on the screen.
- A save is refused if the map's rows have changed, or a date, latitude, start or route has been added
  or changed, since the file was last read or saved. She's told which: the map, the first of the date,
  latitude and start, and the route. She presses `r` to take in the change, and then saves.
- An emptied file has a changed map. An `r` that fails hasn't read the file. A second `route` line
  counts as an added route, even if it's the same.
- Deleting a setting's line, leaving `route:` with no letters, or editing a comment, `noon`, `square` or
  `pace` doesn't stop a save. One save of hers never causes the next to be refused.
- A save that reports a failure may have reached the file. If she then edits the file, she may be
  asked to press `r` before the next.
- A saved route that the map now blocks isn't used, and stays in the file until she saves another.
- Reading the map again keeps the walk as far as it still fits. It keeps the date, latitude and start
  too, apart from any that she changed in the file.
- When `r` cuts the walk short, each later `r` tries the whole of it again, pauses included, and says
  at which move it's still blocked.
- That lasts until she changes the walk's moves: by a step, a pause, `u`, `n`, `o`, or Enter on a
  suggestion, a plan or an hour. A key that leaves them as they are doesn't end it, even `u` or `n` on
  a walk that was cut to nothing. Nor does a file that can't be read.
- The tally, the suggestions, a plan, a save and `u` see only the part that fits.
- `u` straight after `n` or `o` brings back the walk that was replaced.
- `q` asks first, unless the whole walk, with any part that's cut off, is empty or is the route last
  read or saved. It offers to save the walk if there's a file and no part is cut off. Any key that it
  doesn't offer goes back to the map, and does nothing else. Ctrl-C doesn't ask.
- A line that's empty or has only spaces is skipped, so the rows above and below it join.
- A short row ends in undrawn land.
- A line of words is a row of buildings, unless it begins with a setting's name. That's reported as
  a missing colon.
- A square is 1 to 1,000 m, and a pace is 1 to 3,600 s. A latitude is kept to two places.

### Minutes and plans
- `minutes` is a whole number from 5 to 120, and 20 if it's left out. `--minutes` overrides it. `(`
  and `)` move it by 5, and stop at those limits.
- A save never writes `minutes`, and isn't refused because of it. `r` takes it in only if she has
  added or changed it in the file since that was last read. A save isn't a reading.
- `l` plans the rest of the walk, to home, in steps and no pauses. It may pass home on the way.
- The **full length** is the fewest steps that bring the whole walk, pauses included, to at least her
  minutes, or one more if home can't be reached in exactly that many.
- A plan **paces up and down** if it steps onto a square more than twice, or turns straight back more
  than once. Only its own steps count.
- A **plain walk** goes to some square by a shortest way, and then home by a shortest way. If there's
  one of the full length, the plan is that long too.
- A **junction** is a walkable square with three or four walkable neighbors. Where the dog can reach at
  most eight, a fresh plan is the longest walk that keeps these rules, up to the full length, and the
  coolest of those. Squares that are too far to get to and home from in the full length don't count.
  Elsewhere a plan needn't be the very longest or coolest.
- If none of the full length is found, she gets the longest that's found. For as long as it's on the
  map, she's told how far it falls short of her minutes.
- If the shortest way home would use up her minutes, she's told that it's time to go home, however
  far that is. What she gets is `h`'s suggestion, and from then on the keys treat it as that.
- Otherwise, if there's no walk at all, or the full length is over 1,000 steps, she's told why
  there's no plan. One that was on the map is put away, until she presses `l` again.
- The same map, settings and walk, planned afresh, always give the same plan.
- A square that a plan leaves twice shows the earlier arrow, and looks different even without color.
  The dog hides the arrow on its own square, as it does for a suggestion.
- The line below the map says which way the plan's next step goes.
- Enter walks the plan and puts it away. `u` straight afterwards takes all of its steps back.
- A step that follows the plan leaves the rest as it was, and the last one puts it away. Any other
  change to the moves, start, date, latitude, minutes or map plans afresh. The map includes its
  `noon`, `square` and `pace`. A key that changes none of those, even `r`, leaves the plan as it was.
- Esc, `l` and `t` put the plan away. `h` and `w` replace it, and `l` replaces them, even if the new
  key has nothing to show.
- Until it's walked, a plan is no part of the tally or of a save.

### Hot steps
- `avoid` is a whole number from 1 to 100, and may be left out. It has no key and no option.
- `r` takes `avoid` in as the file has it, so deleting the line turns it off. A save never reads or
  writes it, and isn't refused because of it.
- A **hot step** is a step onto a square whose heat, as the screen would show it when the dog gets
  there, is `avoid` or more. Home and water stops count. The square that the dog stands on doesn't.
- With `avoid`, `h` and `w` suggest the way with the fewest hot steps that's found, however long,
  among those that keep rule 4. Of ways with equally few, it's the one with the least load.
- The shortest way is still the coolest of the shortest, whatever its hot steps.
- The screen shows `avoid`, and the hot steps of the suggested way and of the shortest. Without
  `avoid`, nothing is said of hot steps.
- For as long as a suggestion or a plan with hot steps is on the map, the line below the map says how
  many are left, beside any other news.
- A plan is chosen without regard to `avoid`, so a change to that alone doesn't plan afresh.
