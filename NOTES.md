# Notes

## Open questions about the spec
None.

## Rules that must always hold
1. If the map calls a box reachable, no pose in it takes any leg past either of its limits.
2. If the map calls a box impossible, the leg that it names is past the limit that it names at every
   pose in that box.
3. A box that the bounds don't settle is split, or is called uncertain if it's too small to split.
   It's never guessed at or dropped.
4. Every pose of the grid is in exactly one box.
5. The boxes, and everything that's printed, are the same on any number of threads.
6. A slice shows the map's own verdicts, and the leg that it names on an edge is one that stops the
   cabin there.
7. What's printed is the same with and without `--boxes`. Counting in blocks relies on a half's
   bounds never being wider than its whole's, so any change to the bounds has to keep that true.
8. If a row of travel shows any room, all six legs are within their limits at every thousandth from
   its minus end to its plus end, at every held combination. Nothing finer is covered, and a row that
   shows no room doesn't vouch for its start.
9. A cell shows `##` only if every pose that it stands for is reachable.
10. A table of travel is the same at any `--resolution`.

## Other rules
- The grid is the poses at whole steps along each of six ranges, and a box is a block of them. Its
  verdict also holds between its poses, but the map says nothing of the step between two boxes.
- Splitting goes on down to single poses, unless the user asks for a coarser map. Without `--boxes`,
  boxes may be counted in bulk, and the counts are exactly those of making every box.
- A leg that's exactly at a limit is within it. If rounding hides which side of the limit it's on,
  the pose is uncertain.
- Only the legs' lengths limit a pose, and the map checks no path to it.
- A platform whose z points down needn't be as fast. The trainer's takes about 16 times as long.
- A range has to end on a whole step.
- A slice or a travel holds an axis at one of the grid's values, or over `FROM:TO`, which is every
  grid value from one to the other. Both have to be grid values, in order. `5:5` is shown as `5`.
- With no `--slice` and no `--travel`, it draws whichever of x,y and x,z and roll,pitch have both axes
  varying. If none does, it draws one slice along the first axes that vary.
- The middle of a range with an even number of values is the lower of the two.
- A slice shows at most 41 evenly spread values of an axis, and its title says when it leaves some out.
  So it can hide anything that's narrower than the gap between two. Held ranges are never sampled.
- A cell stands for every combination of held values. It's impossible if the map calls any of those
  poses impossible, reachable if it calls them all reachable, and otherwise uncertain.
- An edge is an impossible cell that's beside one that isn't. It names the first limit that's certainly
  passed on the way from that neighbor, at any held combination, looking left, right, down and then
  up. That leg may fit again at the cell where it's drawn.
- On a coarse map, an edge beside uncertain cells may lie outside the true one. Its way then starts
  at the nearest cell with no pose past a limit, looking through the uncertain ones in its row and
  column. If there's none, it names the lowest limit that its own boxes name.
- Ties between limits go to the lowest leg, and then to too short.
- `--travel` names one to six different axes to move, and then its holds. A moving axis may be given
  a grid value or `FROM:TO` as its start. The tables come after the legend and any slices, in the
  order asked.
- A moving axis's own row is measured down from FROM and up from TO, and the other rows hold it over
  its range's grid values. The starting poses are every combination of the ranges' grid values.
- Each thousandth of a moving axis's range counts too, at every combination of the other axes' grid
  values. Poses that are between steps on two axes at once don't.
- Each axis moves alone, a thousandth at a time, whatever its range and `--resolution` are. It stops
  before the first pose where a limit is passed or in doubt, at any held combination. The distance's
  size is rounded down to a tenth, and limits that allow the same printed distance tie.
- A travel that nothing stops ends at 100 m or 180 degrees from zero, with `--` for its limit.
- If any of those poses is certainly past a limit, `out of reach` and the lowest such limit replace
  the rows, and the exit code is still 0.
- Otherwise, doubt at a starting pose leaves every row at `-0.0` and `+0.0`. Doubt between the steps
  of a moving axis's range does that only to its own row.
- A bad `--slice` or `--travel` exits with 2 and names its option, before anything is printed or saved.
- An impossible box names the lowest leg that the bounds rule out. Others may be past their limits too.
- `--boxes` replaces its file only when the map is complete, and refuses the platform's own file.
  Ctrl-C, SIGTERM or SIGHUP stops a save and removes its unfinished file. Ctrl-C does so even if a
  script started the run with `&`. SIGKILL leaves a hidden file, which README.md describes.
- If a run's checks on its own counts fail, it stops with exit code 101 and prints no map.
- A share is shown as 0.00% or 100.00% only if it's exactly that.
