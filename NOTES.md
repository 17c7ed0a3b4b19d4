# Notes

## Open questions about the spec
- **What is "the integer grid"?** It's taken to be the poses at whole steps along each of six ranges:
  x, y, z, roll, pitch and yaw. A box is a block of those poses. Its verdict also holds between its
  poses, but the map says nothing about the gap of one step between two boxes.
- **When is a box left unresolved?** The spec gives no point at which splitting stops. It goes on
  down to single poses, unless the user asks for a coarser map.
- **Is a leg that's exactly at a limit within it?** Yes. But if rounding hides which side of the
  limit it's on, the pose is uncertain.
- **Do joint angles or collisions limit a pose?** The spec names only the legs' lengths, so no.

## Rules that must always hold
1. If the map calls a box reachable, no pose in it takes any leg past either of its limits.
2. If the map calls a box impossible, the leg that it names is past the limit that it names at every
   pose in that box.
3. A box that the bounds don't settle is called uncertain. It's never guessed at or dropped.
4. Every pose of the grid is in exactly one box.
5. The boxes, and everything that's printed, are the same on any number of threads.
6. A slice shows the map's own verdicts, and the leg that it names on an edge is one that stops the
   cabin there.
