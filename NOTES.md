# Notes

## Open questions
None.

## Rules that must always hold
1. Each square is judged at the time my dog would reach it, counting every pause before it.
2. My sunny and shaded steps add up exactly to the length of my route.
3. Pavement that the sun has just left still counts as hot.
4. A cooler hour always ranks ahead of a hotter one.
5. I'm never told that pavement is safe.
6. A suggestion or a plan starts where and when my dog stands, can be walked, and ends where I asked.
   The arrow keys and Enter give the same walk along it, with exactly the hot steps that I was shown,
   and the load too, apart from rounding.
7. A suggestion never doubles back. A fresh one never has more load or more hot steps than the shortest
   way beside it.
8. A plan has the full length, or I'm told that it's short. It never paces up and down. A fresh one is
   never hotter than a plain walk of the full length.
9. A save never damages my sketch, or puts in a date or a latitude that the program guessed. It never
   replaces a route that the program hasn't read, or writes one for a map that it hasn't read.
10. If I spoil the map, read it, put it back and read it again, without changing my walk's moves, I
    have my whole walk.
11. `q` never drops any part of an unsaved walk without asking.

## Other rules
These are the ones that neither SPEC.md nor README.md gives.

### Sun and heat
- A square is sunny or shaded as its center is. A tree always shades its own square, nothing beyond the
  map's edge casts a shadow, and all is shaded after sunset.
- Shade still gets some light from the sky, so shaded ground has some heat by day.
- Past light is sampled at about 90 moments, which are fixed by the clock. Beside the row of towers in
  src/heat.tests, heat has to stay within 4 points of following the light second by second.
- Heat and load are rounded up on the screen. Ranks use the exact load, and equal loads share one.

### The walk
- A step is judged when it ends, and a pause at the end of each of its minutes. A pause isn't a step,
  and doesn't split an exposed stretch.
- The map shows the dog's present time. The tally and the strip show each square as it was reached.
- Changing the start, date or latitude judges the whole walk again. The start goes round the clock
  without changing the date, but a walk that passes midnight goes on into the next day. There's no time
  zone.
- The compared hours are all on the chosen date, and keep the start's minutes past the hour.
- The dog drinks whenever it's at a water stop or at home. Each step onto a `W` counts as a stop. Water
  takes no heat off a walk.
- `u` straight after `n` or `o` brings back the walk that was replaced. After Enter on a suggestion, it
  takes back only one step.

### Suggestions and plans
- Only one is on the map at a time, and it's no part of the tally or of a save until it's walked. `h`,
  `w` and `l` replace one another's, even if the new key has nothing to show. Its own key puts it away,
  and so does its last step. `t` puts a plan away.
- It's also found afresh when `r` takes in a new `noon`, `square` or `pace`. A key that changes nothing
  that it depends on, even `r`, leaves it as it was.
- The dog hides the arrow on its own square. A plan's double arrow looks different even without color.
- For as long as it's on the map, the line below says how many hot steps are left, how far a plan falls
  short, and whether a suggestion has more load than the shortest way, by however little. No news hides
  those. If there's none, the line also says which way a plan's next step goes.
- The square that the dog stands on isn't a hot step. Without `avoid` there are none, and nothing is
  said of them. With it, the screen shows it.
- A suggestion may be of any length. Turning back, without the walk's pauses and loops, is suggested if
  it beats the ways that are found.
- Of several shortest ways, the coolest is the one shown, whatever its hot steps.
- A plan may pass home on the way. Only its own steps count as pacing up and down.
- The **full length** is the fewest steps that bring the whole walk, pauses included, to at least her
  minutes, or one more if home can't be reached in exactly that many. A junction that's too far to get
  to and home from in that many steps doesn't count toward the eight.
- The same map, settings and walk, planned afresh, always give the same plan.
- If the shortest way home would use up her minutes, she's told that it's time to go home, however far
  that is. From then on the keys treat that way as `h`'s.
- Otherwise, if there's no walk at all, or the full length is over 1,000 steps, she's told why there's
  no plan. One that was on the map is put away, until she presses `l` again.

### The sketch
- A short row ends in undrawn land. A line that begins with a setting's name and has no colon is
  reported as missing one. A latitude is kept to two places.
- An option on the command line comes before the sketch's setting. `(` and `)` stop at 5 and 120
  minutes. `avoid` has no key and no option.
- A sketch has one saved route, which needn't end at home. One that the map now blocks isn't used, and
  stays in the file until she saves another. With no file, the route is kept until she quits.

### Saving
- A save never changes the date or latitude on the screen. She hasn't chosen a latitude by pressing
  `r`, or a key that can't move it past a pole.
- In deciding whether to refuse a save, an emptied file has a changed map, and a second line for a
  setting is an added one, even if it's the same. A `route:` with no letters is a deleted one, and an `r`
  that fails hasn't read the file. She's told of the map, the first of the date, latitude and start, and
  the route.
- One save of hers never causes the next to be refused. But one that reports a failure may have reached
  the file, and if she then edits that, she may be asked to press `r`.

### Reading again, and quitting
- `r` keeps the date, latitude, start and minutes that are on the screen, apart from any that she has
  added or changed in the file. A save isn't a reading of `minutes`, `noon`, `square` or `pace`. `avoid`
  is taken as the file has it, so deleting the line turns it off.
- While the walk is cut short, each `r` tries the whole of it again, pauses included, and says at which
  move it's still blocked. The tally, the suggestions, a plan, a save and `u` see only the part that fits.
- That lasts until she changes the walk's moves: by a step, a pause, `u`, `n`, `o`, or Enter on a
  suggestion, a plan or an hour. A key that leaves them as they are doesn't end it, even `u` or `n` on
  a walk that was cut to nothing. Nor does a file that can't be read.
- When `q` asks, it offers to save the walk if there's a file and no part is cut off. Any key that it
  doesn't offer goes back to the map, and does nothing else. Ctrl-C doesn't ask.
