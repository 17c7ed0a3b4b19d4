# Notes

## Open questions about the spec
- **What is "the integer grid"?** It's taken to be the poses at whole steps along each of six ranges:
  x, y, z, roll, pitch and yaw. A box is a block of those poses. Its verdict also holds between its
  poses, but the map says nothing about the gap of one step between two boxes.
- **When is a box left unresolved?** The spec gives no point at which splitting stops. It goes on
  down to single poses, unless the user asks for a coarser map.
- **Does every box have to be made, if only the counts are printed?** The spec says that boxes are
  split, and it's taken to define the map by that. Without `--boxes`, the grid is split into blocks,
  and the boxes that each block would split into are counted in bulk, by the same interval bounds.
  The counts are exactly those of making every box.
- **Is a leg that's exactly at a limit within it?** Yes. But if rounding hides which side of the
  limit it's on, the pose is uncertain.
- **Do joint angles or collisions limit a pose?** The spec names only the legs' lengths, so no.
  Nor is a path to the pose checked, so a mirror image below the base counts as reachable.
- **Should a slice show more than 41 values of an axis?** It's taken to have to fit a terminal, so
  it can hide anything that's narrower than the gap between two of them. With `--z -80000:80000:10`,
  the trainer shows `####` across 2.8 m of impossible poses. A cell could instead sum up its poses.
- **Which leg limits an edge, if the steps are wide?** It's taken to be the first to stop the cabin,
  though that leg may fit again at the pose where it's drawn. It could instead be one that's past its
  limit at that pose, though the cabin never gets that far.
- **Does a platform whose z points down have to be as fast?** Blocks need the cabin to be above the
  base. With its base at z = +2000, the trainer's fine map takes about 16 times as long.

## Rules that must always hold
1. If the map calls a box reachable, no pose in it takes any leg past either of its limits.
2. If the map calls a box impossible, the leg that it names is past the limit that it names at every
   pose in that box.
3. A box that the bounds don't settle is split, or is called uncertain if it's too small to split.
   It's never guessed at or dropped.
4. Every pose of the grid is in exactly one box.
5. The boxes, and everything that's printed, are the same on any number of threads.
6. A slice shows the map's own verdicts, and the leg that it names on an edge is one that stops the
   cabin there.
7. What's printed is the same with and without `--boxes`. Counting in blocks relies on a half's
   bounds never being wider than its whole's, so any change to the bounds has to keep that true.

## Other rules
- A range has to end on a whole step, and a slice can only hold an axis at one of the grid's values.
- With no `--slice`, it draws whichever of x,y and x,z and roll,pitch have both axes varying. If none
  does, it draws one slice along the first axes that vary.
- The middle of a range with an even number of values is the lower of the two.
- A slice shows at most 41 evenly spread values of an axis, and its title says when it leaves some out.
- An edge is an impossible pose that's beside one that isn't. It names the first limit that's passed on
  the way from that neighbor, looking left, right, down and then up. If legs tie, it names the lowest.
- On a coarse map, an edge beside uncertain poses may lie outside the true one. Its way then starts
  at the nearest pose that's past no limit, looking through the uncertain ones in its row and column.
  If there's none, it names the limit that its own box names.
- An impossible box names the lowest leg that the bounds rule out. Others may be past their limits too.
- `--boxes` replaces its file only when the map is complete, and refuses the platform's own file.
  Ctrl-C, SIGTERM or SIGHUP stops a save and removes its unfinished file. Ctrl-C does so even if a
  script started the run with `&`. SIGKILL leaves a hidden file, until the next save to that name.
- If a run's checks on its own counts fail, it stops with exit code 101 and prints no map.
- A share is shown as 0.00% or 100.00% only if it's exactly that.
