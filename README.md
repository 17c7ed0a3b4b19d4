# reachmap

A flight simulator's cabin stands on six legs, and each can extend only so far. reachmap helps you
to size such a platform. Give it the legs' mounts and limits, and it shows which positions and tilts
the cabin can reach, how far it can travel along each axis, and which leg stops it.

## Mapping a platform
Build the program with `stet build -o tmp/reachmap`. Then name a platform's file, and a range for
each axis that should vary. A range is `FROM:TO:STEP`, in millimeters or degrees.

    tmp/reachmap examples/trainer.json --x -1200:1200:100 --y -1200:1200:100 --z -700:700:100 \
      --roll -30:30:5 --pitch -30:30:5 --slice x,z,pitch=5

```text
                     boxes                     poses    share
reachable           13,380                    27,249    1.72%
impossible          31,320                 1,557,124   98.28%
uncertain                2                         2   <0.01%
total               44,702                 1,584,375  100.00%

## reachable   . impossible   ?? uncertain   3+ leg 3 too long   3- leg 3 too short

x (mm) across, z (mm) up, at y=0 roll=0 pitch=5 yaw=0
 700 | . . . . . . . . . . . . . . . . . . . . . . . . .
 600 | . . . . . . . . . . . . . . . . . . . . . . . . .
 500 | . . . . . . . . .3+3+3+3+3+3+3+2+ . . . . . . . .
 400 | . . . . . .3+3+3+################2+ . . . . . . .
 300 | . . . .1+1+########################2+ . . . . . .
 200 | . . .1+##############################2+ . . . . .
 100 | . .1+##################################2+ . . . .
   0 | .1+######################################2+ . . .
-100 |1+##########################################2+ . .
-200 | .2-2-2-2-####################################2+ .
-300 | . . . . .2-2-2-####################1-1-1-1-1- . .
-400 | . . . . . . . .2-2-##########1-1-1- . . . . . . .
-500 | . . . . . . . . . .2-2-##1-1- . . . . . . . . . .
-600 | . . . . . . . . . . . .1- . . . . . . . . . . . .
-700 | . . . . . . . . . . . . . . . . . . . . . . . . .
     +--------------------------------------------------
      -1200                                         1200
```

The ranges make a grid of poses. The program settles a whole box of them at a time, and halves any
box that's neither clearly reachable nor clearly impossible. A box is uncertain if it's still
unsettled and is too small to halve, as when rounding hides which side of a limit a leg is on.

The picture is a slice through the map. Each edge names the first limit that the cabin passes on the
way to it. Here, and in the tables below, ties go to the lowest leg, and then to too short.

## The room that's left while it tilts
A simulator moves on several axes at once. This shows the room that's left at every tilt up to 10
degrees, first as a slice and then as a data sheet's table of travel.

    tmp/reachmap examples/trainer.json --x -800:800:100 --z -400:400:100 --roll -10:10:5 \
      --pitch -10:10:5 --slice x,z,roll=-10:10,pitch=-10:10 --travel x,yaw,roll=-10:10,pitch=-10:10

```text
                     boxes                     poses    share
reachable              665                     1,920   50.20%
impossible             648                     1,905   49.80%
uncertain                0                         0    0.00%
total                1,313                     3,825  100.00%

## reachable   . impossible   ?? uncertain   3+ leg 3 too long   3- leg 3 too short

x (mm) across, z (mm) up, at y=0 roll=-10:10 pitch=-10:10 yaw=0
 400 | . . . . . . . . . . . . . . . . .
 300 | . . . . . . . .1+2+ . . . . . . .
 200 | . . . . . .1+1+####2+2+ . . . . .
 100 | . . . .1+1+############2+2+ . . .
   0 | . . .2-####################2+ . .
-100 | . . . .2-2-############1-1- . . .
-200 | . . . . . .2-2-####1-1- . . . . .
-300 | . . . . . . . .2-1- . . . . . . .
-400 | . . . . . . . . . . . . . . . . .
     +----------------------------------
      -800                           800

travel from x=0 y=0 z=0 roll=-10:10 pitch=-10:10 yaw=0
x (mm)          -455.6 2-     +520.0 2+
yaw (deg)        -17.0 6+      +17.0 1+
```

`roll=-10:10` holds roll at each of the grid's values from -10 to 10, and both ends have to be among
them. A cell stands for every combination of held values. It's impossible if the map calls any of
those poses impossible, reachable if it calls them all reachable, and otherwise uncertain.

A row of travel moves one axis alone, each way from the start, until a leg would pass a limit at any
combination. It gives the distance, rounded down to a tenth, and that limit.
- Every thousandth of the way counts, whatever that axis's range and `--resolution` are.
- A limit that rounding leaves in doubt stops the cabin, even at the start.
- `--` means that nothing stops it by 100 m or 180 degrees from zero. Angles don't wrap around.
- If a starting pose is certainly past a limit, a line such as `out of reach: 1-` replaces the rows.

## The room around a required motion
An axis that moves can have a range too. This shows the room that's left around a motion of 100 mm
and 5 degrees each way, on all six axes at once.

    tmp/reachmap examples/trainer.json --x -100:100:100 --y -100:100:100 --z -100:100:100 \
      --roll -5:5:5 --pitch -5:5:5 --yaw -5:5:5 \
      --travel x,y,z,roll,pitch,yaw,x=-100:100,y=-100:100,z=-100:100,roll=-5:5,pitch=-5:5,yaw=-5:5

```text
                     boxes                     poses    share
reachable                1                       729  100.00%
impossible               0                         0    0.00%
uncertain                0                         0    0.00%
total                    1                       729  100.00%

## reachable   . impossible   ?? uncertain   3+ leg 3 too long   3- leg 3 too short

travel from x=-100:100 y=-100:100 z=-100:100 roll=-5:5 pitch=-5:5 yaw=-5:5
x (mm)          -310.6 1+     +310.9 2+
y (mm)          -327.1 3+     +327.1 4+
z (mm)          -141.6 1-     +168.4 1+
roll (deg)        -6.7 2-       +6.7 5-
pitch (deg)       -7.8 3-       +9.5 3+
yaw (deg)        -10.4 6+      +10.4 1+
```

An axis's own row is measured down from FROM and up from TO, so here z can go from -241.6 to 268.4.
The other rows hold it at its range's grid values.

Every thousandth of each moving axis's range counts, at every combination of the other axes' grid
values. If any of those poses is certainly past a limit, the table is `out of reach`, by the lowest
such limit. Otherwise, doubt at one leaves that axis's row at `-0.0` and `+0.0`. Doubt at a starting
pose on the grid does so for every row.

## What isn't checked
- **Only the legs' lengths count.** Joints and collisions don't, and the map checks no path to a
  pose. So a mirror image of the cabin below the base is counted as reachable too.
- **Held values between the grid's steps aren't checked.** Nor are a travel's poses that are between
  steps on two axes at once. The map says nothing of the step between two of its boxes.
- **A slice shows at most 41 evenly spread values of an axis,** so it can hide anything that's
  narrower than the gap between two. Its title says when it leaves some out.

## The platform's file and the options
The platform is a JSON file with six legs, numbered from 1. This is the first leg of
examples/trainer.json, in millimeters:

    { "base": [1772.7, 312.6, -2000], "cabin": [861.9, 1103.2, 0], "shortest": 1850, "longest": 2850 }

`base` is the leg's mount on the ground, and `cabin` is its mount measured from the cabin's origin.
A pose turns the cabin about that origin by roll (around x), then pitch (around y) and then yaw
(around z), all right-handed and about fixed axes, and then moves the origin to x, y, z.

| Option | What it does |
|-|-|
| `--x` `--y` `--z` `--roll` `--pitch` `--yaw` | Gives an axis one value, or a range that ends on a whole step. The default is 0 |
| `--slice x,z,pitch=5` | Draws x across and z up. It holds other axes at a grid value or over `FROM:TO`, or else at the middle of their ranges |
| `--travel x,z,pitch=-5:5` | Shows the travel along one to six different axes, and holds others as a slice does. A moving axis can be given a start, as in `z,z=0` or `z,z=-100:200`. With no `--slice`, no slice is drawn |
| `--resolution N` | Doesn't split a side of N poses or fewer. That's quicker, and leaves more uncertain. The default is 1 |
| `--boxes FILE` | Saves every box as CSV: its ranges, its verdict and, if it's impossible, a leg and its limit |
| `--threads N` | Uses at most N threads |

`--slice` and `--travel` can be repeated, and any other option that's given twice is refused.
Numbers can have three decimals. Lengths go up to 100 m, angles from -180 to 180, and a grid up to
10^18 poses.

The exit code is 2 for bad input, and 3 if the boxes can't be saved. It's 101, with no map printed,
if the program's checks on its own counts fail. A table that's out of reach isn't an error.

`--boxes a.csv` replaces a.csv only once the map is complete, and never replaces the platform's
file. A save that's killed can leave a large hidden file, with a name like
`.a.csv.0eee5bb517eccbf6.saving~`. The next save to that name usually removes it, and it's safe to
delete when none is running.

## How long it takes
These are the trainer's times on four cores with AVX-512, with all six axes varying.

| Steps | Poses | Boxes | Output | Time | Memory |
|-|-|-|-|-|-|
| 25 mm, 1 degree | 142 billion | 401 million | counts and slices | 0.3 s | 5 MB |
| 40 mm, 2 degrees | 4 billion | 21 million | counts and slices | 0.06 s | 4 MB |
| 40 mm, 2 degrees | 4 billion | 21 million | also `--boxes`, 1.3 GB | 1.0 to 1.3 s | 20 MB |

On a platform of the usual shape, a slice or a table of travel adds under a second, even with
millions of held combinations. **These cases are slow:**
- A map over very fine ranges that cross the envelope takes long, unless `--resolution` is large.
- A map can take many times longer if one axis's steps move the cabin much farther than another's,
  or if z points down. So can a very fine map of a platform that's far from the ground's origin.
- A travel is slow if a leg stays within a few millimeters of a limit across wide ranges of two or
  three angles, as it can if its base mount is at the cabin's origin. With six such legs and 1 mm to
  spare, a row for yaw takes 4 s with roll and pitch held at each degree up to 80. With all three
  angles held at every thousandth of a full turn, it takes over 100 s. Use coarser steps or narrower
  ranges.

## What's proved, and what's only tested
The compiler proves these for any platform and grid, in any run that finishes. The proofs take as
given the bounds on sines and cosines, the values of the grid's steps, and the order and direction
of the turns. Those are only tested.
- In a box that's marked reachable, all six legs are within their limits at every pose, even between
  its steps and after rounding. In one that's marked impossible, the leg that's named is past that
  limit at every pose.
- Each pose of the grid is in exactly one box, and no other pose is in any.
- A box is uncertain only if its bounds don't settle it and it's too small to split.
- With `--boxes`, each box of the map is passed on once to be written, and the counts are the map's.
- A slice's cell is impossible just if the map calls one of its poses impossible, and reachable just
  if the map calls them all reachable. If it's reachable, all six legs are within their limits at
  each of its poses.
- If a travel is more than 0.0, all six legs are within their limits at each thousandth from FROM to
  TO, and of that distance down from FROM or up from TO, at every held combination.

**Without `--boxes`, the counts are only partly proved,** as most boxes are then counted in blocks.
Each run checks a sample of those, which often misses a slip that affects few boxes. For counts that
don't rely on blocks, add `--boxes /dev/null`, which is slower.

These are only tested:
- There are no false alarms. A travel isn't too short, a limit that's named for a travel, an edge or
  `out of reach` really stops the cabin, and a single pose is uncertain only within 0.01 mm of a
  limit.
- The input is read correctly, and a request is turned into the right poses. The counts, the
  pictures, the tables and the CSV are written correctly.
- The output is the same byte for byte on 1, 2, 3 and 8 threads, and a table of travel is the same
  at any resolution.
- The work ends, and a travel is quick wherever the cabin's origin is.
- A save that fails, or is stopped by a signal that it can catch, leaves no unfinished file. The
  next save removes what up to eight killed ones left, and nothing else.

## For programmers
src/README.md is a map of the source, and NOTES.md has the rules that this page leaves out. Check a
change with `stet prove --thorough` and `stet test --thorough --scripts`, and run slow/fine_map.sh.

**These are proved too.** The proofs take it from Stet that parallel work has the same result as a
loop.
- A leg's bounds over part of a box are never wider than over all of it.
- Plain splitting and the walk each give the map's boxes in order, and hand back just the rest if
  they stop partway. The rounds take up each unfinished piece once, and the poses add up to the
  grid's.
- The search for a travel's or an edge's limit finds the first that the bounds flag on the way, and
  the lowest on a tie, whichever bounds it uses. For `out of reach` it finds the lowest that they
  flag in one axis's range. For a coarse edge with no cell to start from, it finds the lowest that
  the edge's own boxes name. Taking the lowest over several ranges, and choosing that cell, are only
  tested.
- Nothing overflows in plain splitting, the walk, looking up or tallying boxes, the close bounds, or
  checking and showing a number that has been read. That leaves out running out of stack, and a walk
  of over four billion boxes, where the program asks for 2,048. Elsewhere it's only tested, at the
  largest inputs. An overflow would stop the program, and never give a wrong answer.

**Of counting a block, three steps are proved.** A block estimates in floats the height at which a
leg meets a limit.
- The margin for an estimate, or for a group of neighboring columns, covers its error wherever that
  could change a count. That's for distances up to 700 m. It takes 64-bit floats as exact, and
  supposes that the distances going in are as accurate as `Cut.is_set_up` says.
- Redoing an estimate in integers finds just the poses whose bound is within the limit.
- If a block is right about how many boxes the bounds keep within the limits, and how many they
  don't rule out, the counts that it makes from those are the map's.

The rest of a block is only tested. Each estimate is compared bit for bit with the proved steps, and
whole tallies with plain splitting, on platforms that are tiny, huge, nearly flat, far from the
origin or exactly at a limit.

**The other tests** compare lengths, verdicts and travel with a textbook rotation matrix, and slices
with trying every pose. They compare the bounds on every angle's sine and cosine with a series in
integers.

**Every run checks** that the poses add up to the grid's, and with `--boxes` that no piece is left
unmapped. That can't catch a slip inside a block, whose impossible poses are whatever is left over.
So it also checks that no count of a block is negative or has more boxes than poses. In each round
that has blocks, it counts up to 4,096 of one's smallest boxes by plain splitting too.
