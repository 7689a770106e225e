# Notes

## Open questions
- **Which clock?** The spec gives a date, a latitude and a time, but no longitude or time zone. So
  the sun is highest at 12:00, unless the map's `noon` line says when that is by her clock. On
  summer time, leaving it out puts the shadows about an hour ahead.
- **What is a water stop for?** The spec only puts it on the map. Here it is tallied, and she can
  ask the way to one. It never takes heat off a walk.
- **How far may a cooler way home stray?** Here, as far as lowers the heat load. Its length is shown
  beside the shortest way's, and she chooses.

## Rules that must always hold
1. Each square is judged at the time my dog would reach it, counting every pause before it.
2. My sunny and shaded steps add up exactly to the length of my route.
3. Pavement that the sun has just left still counts as hot.
4. A suggested way home starts where I stand, can be walked, ends at home, and is never hotter than
   the shortest way that it's shown beside.
5. A cooler hour always ranks ahead of a hotter one.
6. I'm never told that pavement is safe.
7. Saving a route never damages my sketch.
