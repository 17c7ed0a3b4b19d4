# Notes

## Rules that must always hold
1. If the map calls a box reachable, no pose in it takes any leg past either of its limits.
2. If the map calls a box impossible, the leg that it names is past the limit that it names at every
   pose in that box.
3. A box that the bounds don't settle is split, or is called uncertain if it's too small to split.
   It's never guessed at or dropped.
4. Every pose of the grid is in exactly one box.
5. The boxes are the same on any number of threads. So is everything that's printed, with or without
   `--boxes`. Counting in blocks relies on a half's bounds never being wider than its whole's, so
   any change to the bounds has to keep that true.
6. A slice shows the map's own verdicts, so a cell shows `##` only if every pose that it stands for
   is reachable. The leg that it names on an edge is one that stops the cabin there.
7. If a row of travel shows any room, all six legs are within their limits at every thousandth from
   its minus end to its plus end, at every held combination. Nothing finer is covered, and a row
   that shows no room doesn't vouch for its start.
8. A table of travel is the same at any `--resolution`.

## Other rules
- A leg that's exactly at a limit is within it.
- An impossible box names the lowest leg that the bounds rule out. Others may be past their limits
  too.
- A share is shown as 0.00% or 100.00% only if it's exactly that.
- With no `--slice` and no `--travel`, it draws whichever of x,y and x,z and roll,pitch have both
  axes varying. If none does, it draws one slice along the first axes that vary.
- The middle of a range with an even number of values is the lower of the two.
- A hold of `5:5` is shown as `5`. Held ranges are never sampled, however long they are.
- An edge is an impossible cell that's beside one that isn't. Its way starts at that neighbor,
  looking left, right, down and then up. Only a limit that's certainly passed on the way is named,
  and that leg may fit again at the cell where it's drawn.
- On a coarse map, an edge beside uncertain cells may lie outside the true one. Its way then starts
  at the nearest cell with no pose past a limit, looking through the uncertain ones in its row and
  column. If there's none, it names the lowest limit that its own boxes name.
- The tables of travel come after the legend and any slices, in the order asked.
- In a row of travel, limits that allow the same printed distance tie.
- A bad `--slice` or `--travel` is refused with its option's name, before anything is printed or
  saved.
- Ctrl-C, SIGTERM or SIGHUP stops a save and removes its unfinished file. Ctrl-C does so even if a
  script started the run with `&`.
- Saves to one name that overlap add `-2`, `-3` and so on to their hidden files' names, before
  `.saving~`. A save removes what killed ones left up to `-8`, and spares those that are still
  running. A file with a higher number stays. So does one on a disk that has no locks, or that the
  user may not remove.
