# reachmap

Maps which poses a six-legged motion platform can reach. It bounds each leg's length over a whole box
of poses, and splits any box that's neither clearly reachable nor clearly impossible, on all cores.

    stet build -o tmp/reachmap
    tmp/reachmap examples/trainer.json --x -1200:1200:100 --y -1200:1200:100 --z -700:700:100 \
      --roll -30:30:5 --pitch -30:30:5 --slice x,z,pitch=5

```text
                     boxes                     poses    share
reachable           13,380                    27,249    1.72%
impossible          31,320                 1,557,124   98.28%
uncertain                2                         2   <0.01%
total               44,702                 1,584,375  100.00%

## reachable   . impossible   ?? uncertain   3+ leg 3 too long   3- leg 3 too short

x (mm) across, z (mm) up, at y=0 roll=0 pitch=5 yaw=0
 700 | . . . . . . . . . . . . . . . . . . . . . . . . .
 600 | . . . . . . . . . . . . . . . . . . . . . . . . .
 500 | . . . . . . . . .3+3+3+3+3+3+3+2+ . . . . . . . .
 400 | . . . . . .3+3+3+################2+ . . . . . . .
 300 | . . . .1+1+########################2+ . . . . . .
 200 | . . .1+##############################2+ . . . . .
 100 | . .1+##################################2+ . . . .
   0 | .1+######################################2+ . . .
-100 |1+##########################################2+ . .
-200 | .2-2-2-2-####################################2+ .
-300 | . . . . .2-2-2-####################1-1-1-1-1- . .
-400 | . . . . . . . .2-2-##########1-1-1- . . . . . . .
-500 | . . . . . . . . . .2-2-##1-1- . . . . . . . . . .
-600 | . . . . . . . . . . . .1- . . . . . . . . . . . .
-700 | . . . . . . . . . . . . . . . . . . . . . . . . .
     +--------------------------------------------------
      -1200                                         1200
```

## Input
The platform is a JSON file with six legs, numbered from 1, as in examples/trainer.json:

    { "base": [1772.7, 312.6, -2000], "cabin": [861.9, 1103.2, 0], "shortest": 1850, "longest": 2850 }

`base` is the leg's mount on the ground, and `cabin` is its mount measured from the cabin's origin. A
pose turns the cabin about that origin by roll (around x), then pitch (around y) and then yaw (around
z), all right-handed and about fixed axes, and then moves the origin to x, y, z.

| Option | What it does |
|-|-|
| `--x` `--y` `--z` `--roll` `--pitch` `--yaw` | `FROM:TO:STEP` or one value, in millimeters or degrees. The default is 0 |
| `--slice x,z,pitch=5` | Draws x across and z up. An axis that isn't named is held at the middle of its range. It can be repeated |
| `--resolution N` | Doesn't split a side of N poses or fewer. That's quicker, and leaves more uncertain. The default is 1 |
| `--boxes FILE` | Saves every box as CSV: its ranges, its verdict and, if it's impossible, a leg and its limit |
| `--threads N` | Uses at most N threads |

Numbers can have three decimals. The arithmetic is in 64-bit integers, so lengths go up to 100 m and a
grid up to 10^18 poses. Angles are from -180 to 180. The exit code is 2 for bad input, and 3 if the
boxes can't be saved.

## Speed
On four cores, the trainer's 2 billion poses at 40 mm and 2 degrees become 22 million boxes in 0.7 s
(2 s on one core). At 20 mm and 1 degree, 141 billion poses become 698 million boxes in 16 s. Both
take 13 MB.

## What's proved
These are proved of the work on one box, which splits it and hands back what it didn't finish.
- In a box that's marked reachable, all six legs are within their limits at every pose, even between
  the grid's steps and after rounding. In one that's marked impossible, the leg that's named is past
  that limit at every pose. This assumes that the bounds on sines and cosines hold the true values,
  which is only tested.
- Each pose of the box ends up in exactly one marked or unfinished box, and no other pose does.

## What's only tested
- The bounds on sines and cosines, at every angle, against a series that uses no floats.
- Turning grid steps into values, and the order and direction of the turns, which the proof takes as
  given. Lengths and verdicts are compared with a textbook rotation matrix.
- That a box is left uncertain only when it's too small to split, and a single pose only within
  0.01 mm of a limit.
- That the threads take up every unfinished box once, and that the output is the same byte for byte on
  1, 2, 3 and 8 of them. Every run also checks that its boxes' poses add up to the grid's.
- That nothing overflows at the largest inputs. An overflow would stop the program, and never give a
  wrong answer.
- Reading the input, the counts, the CSV, the slices and the legs that are named on their edges.
