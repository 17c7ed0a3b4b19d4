# reachmap

Maps which poses a six-legged motion platform can reach. It bounds each leg's length over a whole box
of poses, and splits any box that's neither clearly reachable nor clearly impossible, on all cores.

    stet build -o tmp/reachmap
    tmp/reachmap examples/trainer.json --x -1200:1200:100 --y -1200:1200:100 --z -700:700:100 \
      --roll -30:30:5 --pitch -30:30:5 --slice x,z,pitch=5

```text
                     boxes                     poses    share
reachable           13,380                    27,249    1.72%
impossible          31,320                 1,557,124   98.28%
uncertain                2                         2   <0.01%
total               44,702                 1,584,375  100.00%

## reachable   . impossible   ?? uncertain   3+ leg 3 too long   3- leg 3 too short

x (mm) across, z (mm) up, at y=0 roll=0 pitch=5 yaw=0
 700 | . . . . . . . . . . . . . . . . . . . . . . . . .
 600 | . . . . . . . . . . . . . . . . . . . . . . . . .
 500 | . . . . . . . . .3+3+3+3+3+3+3+2+ . . . . . . . .
 400 | . . . . . .3+3+3+################2+ . . . . . . .
 300 | . . . .1+1+########################2+ . . . . . .
 200 | . . .1+##############################2+ . . . . .
 100 | . .1+##################################2+ . . . .
   0 | .1+######################################2+ . . .
-100 |1+##########################################2+ . .
-200 | .2-2-2-2-####################################2+ .
-300 | . . . . .2-2-2-####################1-1-1-1-1- . .
-400 | . . . . . . . .2-2-##########1-1-1- . . . . . . .
-500 | . . . . . . . . . .2-2-##1-1- . . . . . . . . . .
-600 | . . . . . . . . . . . .1- . . . . . . . . . . . .
-700 | . . . . . . . . . . . . . . . . . . . . . . . . .
     +--------------------------------------------------
      -1200                                         1200
```

**Only the legs' lengths count.** Joints and collisions don't, so a mirror image of the cabin below the
base is reachable too.

## Held ranges and travel
A simulator moves on several axes at once. This shows the room that's left at every tilt up to 10
degrees, first as a slice and then as a data sheet's travel.

    tmp/reachmap examples/trainer.json --x -800:800:100 --z -400:400:100 --roll -10:10:5 \
      --pitch -10:10:5 --slice x,z,roll=-10:10,pitch=-10:10 --travel x,yaw,roll=-10:10,pitch=-10:10

```text
x (mm) across, z (mm) up, at y=0 roll=-10:10 pitch=-10:10 yaw=0
 400 | . . . . . . . . . . . . . . . . .
 300 | . . . . . . . .1+2+ . . . . . . .
 200 | . . . . . .1+1+####2+2+ . . . . .
 100 | . . . .1+1+############2+2+ . . .
   0 | . . .2-####################2+ . .
-100 | . . . .2-2-############1-1- . . .
-200 | . . . . . .2-2-####1-1- . . . . .
-300 | . . . . . . . .2-1- . . . . . . .
-400 | . . . . . . . . . . . . . . . . .
     +----------------------------------
      -800                           800

travel from x=0 y=0 z=0 roll=-10:10 pitch=-10:10 yaw=0
x (mm)          -455.6 2-     +520.0 2+
yaw (deg)        -17.0 6+      +17.0 1+
```

`roll=-10:10` holds roll at each of the grid's values from -10 to 10, and both ends have to be among
them. **Held values between the grid's steps aren't checked.**

A cell stands for every combination of held values. It's impossible if the map calls any of those poses
impossible, reachable if it calls them all reachable, and otherwise uncertain. An edge names the first
limit that's passed on the way to it, at any combination.

A row of travel moves one axis alone, each way from the start, until a leg would pass a limit at any
combination. It gives the distance, rounded down to a tenth, and that limit.
- Every thousandth of the way counts, whatever that axis's range and `--resolution` are.
- A limit that rounding leaves in doubt stops the cabin, even at the start.
- `--` means that nothing stops it by 100 m or 180 degrees from zero.
- If a starting pose is certainly past a limit, a line such as `out of reach: 1-` replaces the rows.

Ties go to the lowest leg, and then to too short.

An axis that moves can have a range too. This shows the room that's left around a required motion of
100 mm and 5 degrees each way, on all six axes at once.

    tmp/reachmap examples/trainer.json --x -100:100:100 --y -100:100:100 --z -100:100:100 \
      --roll -5:5:5 --pitch -5:5:5 --yaw -5:5:5 \
      --travel x,y,z,roll,pitch,yaw,x=-100:100,y=-100:100,z=-100:100,roll=-5:5,pitch=-5:5,yaw=-5:5

```text
travel from x=-100:100 y=-100:100 z=-100:100 roll=-5:5 pitch=-5:5 yaw=-5:5
x (mm)          -310.6 1+     +310.9 2+
y (mm)          -327.1 3+     +327.1 4+
z (mm)          -141.6 1-     +168.4 1+
roll (deg)        -6.7 2-       +6.7 5-
pitch (deg)       -7.8 3-       +9.5 3+
yaw (deg)        -10.4 6+      +10.4 1+
```

An axis's own row is measured down from FROM and up from TO, so here z can go from -241.6 to 268.4.
The other rows hold it at its range's grid values.
- Every thousandth of each moving axis's range counts, at every combination of the other axes' grid
  values. **Poses that are between steps on two axes at once aren't checked.**
- If any of those is certainly past a limit, the table is `out of reach`, by the lowest such limit.
- Otherwise, doubt at one leaves that axis's row at `-0.0` and `+0.0`. Doubt at a starting pose on the
  grid does so for every row.

## Input
The platform is a JSON file with six legs, numbered from 1, as in examples/trainer.json:

    { "base": [1772.7, 312.6, -2000], "cabin": [861.9, 1103.2, 0], "shortest": 1850, "longest": 2850 }

`base` is the leg's mount on the ground, and `cabin` is its mount measured from the cabin's origin. A
pose turns the cabin about that origin by roll (around x), then pitch (around y) and then yaw (around
z), all right-handed and about fixed axes, and then moves the origin to x, y, z.

| Option | What it does |
|-|-|
| `--x` `--y` `--z` `--roll` `--pitch` `--yaw` | `FROM:TO:STEP` or one value, in millimeters or degrees. The default is 0 |
| `--slice x,z,pitch=5` | Draws x across and z up. It holds other axes at a value or over `FROM:TO`, or else at the middle of their ranges. It can be repeated |
| `--travel x,z,pitch=-5:5` | Shows the travel along one to six axes, and holds others as a slice does. A moving axis can be given a grid value or `FROM:TO` to start from, as in `z,z=0` or `z,z=-100:200`. It can be repeated. With no `--slice`, no slice is drawn |
| `--resolution N` | Doesn't split a side of N poses or fewer. That's quicker, and leaves more uncertain. The default is 1 |
| `--boxes FILE` | Saves every box as CSV: its ranges, its verdict and, if it's impossible, a leg and its limit |
| `--threads N` | Uses at most N threads |

Only `--slice` and `--travel` can be repeated. Any other option that's given twice is refused, even
with the same value.

Numbers can have three decimals. The bounds are in 64-bit integers, so lengths go up to 100 m and a
grid up to 10^18 poses. Angles are from -180 to 180. The exit code is 2 for bad input, and 3 if the
boxes can't be saved.

`--boxes a.csv` writes to a hidden file beside a.csv, and renames it once it's complete. That file has
a name like `.a.csv.0eee5bb517eccbf6.saving~`. Saves that overlap add `-2`, `-3` and so on before
`.saving~`. If a save is killed by SIGKILL or a crash, the next save to that name removes its file,
and leaves those of saves that are still running.

**A hidden file stays if its number is above 8.** That takes many saves to one name at once or, rarely,
two that start together. One also stays on a disk that has no locks, or if you may not remove it.
When no save to that name is running, any such file is safe to delete.

## Speed
These are the trainer's times on four cores with AVX-512, with all six axes varying.

| Steps | Poses | Boxes | Output | Time | Memory |
|-|-|-|-|-|-|
| 25 mm, 1 degree | 142 billion | 401 million | counts and slices | 0.3 s | 5 MB |
| 40 mm, 2 degrees | 4 billion | 21 million | counts and slices | 0.06 s | 4 MB |
| 40 mm, 2 degrees | 4 billion | 21 million | also `--boxes`, 1.3 GB | 1.0 to 1.3 s | 20 MB |

The first takes 1.1 to 1.5 s on one core, and 0.5 s on four with only AVX2. The last is mostly the
time that it takes to write the file.

With 4 million held combinations, a slice of 41 by 41 cells or a table of travel adds under 0.1 s to
the trainer's map. Neither tries each combination: src/map/regions.stet and src/views/way.stet split only the
boxes that could change the answer.

On a platform of the usual shape, a table of travel takes under a second, wherever the cabin's origin
is. That's so even with all three angles held at every thousandth, and a leg within rounding of a
limit. Where a leg's length hardly changes across the held angles, the search goes by
src/geometry/close_bounds.stet.

**What's still slow** is a leg that stays within a few millimeters of a limit across wide ranges of
two or three angles. That takes a leg whose length hardly depends on the attitude, as when its base
mount is at the cabin's origin. With six such legs and 1 mm to spare, a row for yaw takes 4 s with
roll and pitch held at each degree up to 80. With all three angles held at every thousandth of a full
turn, it takes over 100 s. Coarser steps or narrower ranges make it quicker. The map itself also
takes long over very fine ranges that cross the envelope, unless `--resolution` is large.

There are three ways to work on a box, and they all give the same map.
- **Plain splitting** (src/map/mapper.stet) bounds a box, halves it and repeats. It finds the slices'
  boxes, and counts a grid that only moves or only turns.
- **The walk** (src/map/walk.stet) makes the same splits, but bounds each box of angles only once, and
  all the legs in one vector. It finds the boxes for `--boxes`, and counts what doesn't suit blocks.
- **Blocks** (src/blocks/block.stet) count the boxes that the last levels of splitting would make, a whole
  column along z at a time. They find where each limit cuts a column in floats, and redo it in
  integers if rounding could change the count. They suit a grid whose steps all move a mount about
  as far, with the cabin above the base. Other grids can take many times longer for each box.

## What's proved
src/map/definition.stet says what the map is: bound all six legs over a box, mark it if that settles it
or it's too small to split, and otherwise halve it. The proofs cover the calls that return.

**The map keeps the rules.**
- In a box that's marked reachable, all six legs are within their limits at every pose, even between
  the grid's steps and after rounding. In one that's marked impossible, the leg that's named is past
  that limit at every pose. This assumes that the bounds on sines and cosines hold the true values,
  which is only tested.
- Each pose of the grid is in exactly one box, and no other pose is in any.
- A box is uncertain only if its bounds don't settle it and it's too small to split. That the
  bounds are tight enough to settle anything is only tested.
- A leg's bounds over part of a box are never wider than over all of it. So what's settled for a box
  is settled for each of its parts.

**The code gives that map.**
- Plain splitting and the walk each give the map's boxes, in order. If they stop partway, the pieces
  that they hand back hold just the boxes that are left.
- With `--boxes`, the batches that are turned into rows have each box of the map once, however the
  rounds share them out, and the counts are the map's. Turning them into text and writing it are only
  tested.
- Without `--boxes`, the rounds take up each unfinished piece once, and the poses add up to the
  grid's. The counts are the map's **if each block's are, which is only partly proved** (see below).
- Nothing overflows in plain splitting, the walk, looking up a slice's boxes, or tallying their boxes.
  That leaves out running out of stack, and a walk of over four billion boxes at once, which would
  stop with a message. The program asks it for 2,048 at a time.
- Once a number in a range or a slice has been read, checking it and showing it can't overflow.

These proofs take it from Stet that parallel work has the same result as a plain loop.

**Slices and travel.** These assume the same of sines and cosines. A held axis's range counts only
at the grid's steps, so nothing is proved of the values between them.
- A cell is impossible just if the map calls one of its poses impossible, and reachable just if the
  map calls them all reachable. If it's reachable, all six legs are within their limits at each one.
- If a travel is more than 0.0, all six legs are within their limits at each thousandth from FROM to
  TO, and of that distance down from FROM or up from TO, at every held combination.
- The search for a travel's or an edge's limit finds the first that the bounds flag on the way, and
  the lowest on a tie. For `out of reach` it finds the lowest that they flag in one axis's range. For
  a coarse edge with no cell to start from, it finds the lowest that the edge's own boxes name.
- The close bounds, which speed up that search, never clear a box that has a pose that's flagged, and
  can't overflow.

No proof rules out a false alarm. So it's only tested that a travel isn't too short, and that the
limit named for a travel, an edge or `out of reach` really stops the cabin. Turning a request into
poses, taking the lowest limit of several moving ranges, choosing the cell that an edge is approached
from, and writing the picture and the table are only tested too.

**Counting a block is only partly proved.** It affects just the counts that are printed without
`--boxes`. For counts that don't rely on it, add `--boxes /dev/null`, which is slower. A block
estimates in floats the height at which a leg meets a limit, and these steps of that are proved:
- The margin allowed for an estimate covers its error, wherever that could change a count. So does the
  margin for a group of neighboring columns. Both are for distances up to 700 m, and take 64-bit
  floats as exact. They suppose that the distances going in are as accurate as the block takes them
  to be (`Cut.is_set_up`).
- Redoing an estimate in integers finds just the poses whose bound is within the limit.
- If the block is right about how many boxes the bounds keep within the limits, and how many they
  don't rule out, the counts that it makes from those are the map's.

## What's checked on every run
- That the boxes' poses add up to the grid's. That can't catch a slip inside a block, whose
  impossible poses are whatever is left over.
- With `--boxes`, that no piece of the grid is left unmapped.
- That none of a block's counts is negative, or has more boxes than poses.
- In each round that has blocks, up to 4,096 of the smallest boxes of one of them are counted both as
  a block and by plain splitting. That's only a sample, so it often misses a slip that affects
  few boxes.

## What's only tested
- The rest of counting a block: sorting its boxes into layers, giving each lane its numbers, rounding
  an estimate and deciding to trust it, dropping tiles and limits, and adding up the columns. Each
  lane's estimate is compared bit for bit with the proved steps, and its numbers are checked against
  what that proof supposes. Whole tallies are compared with plain splitting, on platforms that are
  tiny, huge, nearly flat, far from the origin or exactly at a limit. slow/fine_map.sh checks the map
  of 401 million boxes.
- The bounds on sines and cosines, at every angle of the grid's precision, against a series that uses
  no floats.
- Turning grid steps into values, and the order and direction of the turns, which the proofs take as
  given. Lengths and verdicts are compared with a textbook rotation matrix.
- That a single pose is uncertain only within 0.01 mm of a limit.
- That the output is the same byte for byte on 1, 2, 3 and 8 threads, that a table of travel is the
  same at any resolution, and that the work ends.
- That nothing overflows in the rest of the program, such as the blocks, the ways and the CSV's text,
  at the largest inputs. An overflow would stop the program, and never give a wrong answer.
- Reading the input, printing the counts, the CSV's text, drawing the slices and the legs that are
  named on their edges. Slices with held ranges are compared with trying every pose, and travel with
  the textbook's lengths.
- That a travel is quick, on platforms with any origin.
- That a save which fails, or is stopped by a signal that it can catch, leaves no unfinished file.
  That the next save removes what up to eight killed ones left, and nothing else.
