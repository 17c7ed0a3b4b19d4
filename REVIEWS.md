# Reviews

## 2027-01-07, at c61aa9d
I found one bug, which is about time. I found no wrong answer, panic or lost data.

### Bug: one row of travel can take minutes on an ordinary platform
Make head.json from examples/trainer.json by moving the cabin's origin 1200 mm up, to about the
pilot's head. So each `base` has a z of -3200, and each `cabin` has -1200. Times are on four cores.

    reachmap head.json --y -200 --roll -5:5:0.001 --pitch -5:5:0.001 --yaw -5:5:0.001 \
      --travel roll,roll=-5:5,pitch=-5:5,yaw=-5:5
    reachmap head.json --y -200 --pitch -10:10:0.001 --yaw -10:10:0.001 \
      --travel roll,pitch=-10:10,yaw=-10:10

- **Right:** `-7.6 6+  +12.3 2+` and `-1.5 3+  +9.1 2+`, within seconds. The ticket says that a range
  with millions of values should take a few seconds at most. README.md warns only of a leg that's
  about as near to a limit all across the held angles, and these legs have a metre of stroke.
- **Seen:** those rows, after **36 s and 74 s**. In each request the other five rows take 0.01 s in
  all, and with `--y -100` this row takes 0.02 s. So a user can't tell which request will stall.
- Smaller requests are slow too. With `--pitch -5:5:0.01 --yaw -10:10:0.01`, both held in full, which
  is 2 million combinations, the roll row takes 8 s.

It isn't just that platform or that axis. Of about 33,000 tables with fine ranges and a start in
reach, on generated platforms of the usual shape, 12 took over 20 s on one thread. All but one of
those had the origin away from the plane of the cabin's mounts. The trainer itself was never slow.
This was the slowest that I let finish, beside three other runs. It took **276 s** to print
`-247.5 3-  +128.3 3+`, which steps of 0.1 degrees give in 0.05 s.

    reachmap tall.json --y -100:100:100 --z -50:50:50 --roll -15:15:0.001 --pitch -5:5:0.001 \
      --yaw -15:15:0.001 --resolution 1000000 \
      --travel z,y=-100:100,z=-50:50,roll=-15:15,pitch=-5:5,yaw=-15:15

```json
{ "legs": [
  { "base": [1249.7, -461.7, -2647.3], "cabin": [351.0, -355.8, -687.5], "shortest": 1805.2, "longest": 2512.1 },
  { "base": [1249.7, 461.7, -2647.3], "cabin": [351.0, 355.8, -687.5], "shortest": 1805.2, "longest": 2512.1 },
  { "base": [-225.0, 1313.1, -2647.3], "cabin": [132.6, 481.9, -687.5], "shortest": 1805.1, "longest": 2512.1 },
  { "base": [-1024.7, 851.5, -2647.3], "cabin": [-483.7, 126.1, -687.5], "shortest": 1805.2, "longest": 2512.1 },
  { "base": [-1024.7, -851.5, -2647.3], "cabin": [-483.7, -126.1, -687.5], "shortest": 1805.2, "longest": 2512.1 },
  { "base": [-225.0, -1313.1, -2647.3], "cabin": [132.6, -481.9, -687.5], "shortest": 1805.1, "longest": 2512.1 }
] }
```

### For the owner to decide
README.md or NOTES.md names each of these gaps. The inputs use the trainer, unless they say otherwise.
1. **A table can show room around a motion that the cabin can't make.**
   `--x -500:500:1000 --z -250 --pitch -15 --travel x,x=-500:500` prints `-458.3 1+  +478.3 2+`, but
   legs 3 and 4 are 14 mm too short at x=0. With a step of 500 it prints `out of reach: 3-`. Nothing
   in the output says that the range is checked only at the grid's steps. Should an axis's own range
   be checked at each thousandth, as the way beyond it is?
2. **Doubt at one end of a range hides the room at the other,** which is NOTES.md's open question.
   `--x 100 --y 100 --z -300:0:100 --roll 10 --pitch -10 --travel z,z=-300:0` prints
   `-0.0 3-  +0.0 3-`, though `z=0` shows `+235.4 1+`. Leg 3 is really 0.0004 mm too short at
   z=-300, so here `-0.0` also stands for a start that's just out of reach.
3. **A sampled slice can hide impossible poses.** `--z -80000:80000:10 --slice z,x` shows `####`
   across the 2.8 m between the cabin and its mirror image. The title does say that it's sampled.
4. **The slow cases that are already known are still slow.** With each base mount at the cabin's
   origin and 1 mm to spare, README.md's yaw row took 93 s. With z pointing down, a fine map took 4 s
   in place of 0.2 s.

### What I tried
- Travel against a separate model that solves for each limit: 272,000 distances with their limits, and
  13,900 tables that were out of reach. These had ranges on moving and held axes, at three resolutions.
- Slices with held ranges against that model: 542,000 cells, and the limits named on 82,000 edges.
- Counts with and without `--boxes`, as blocks aren't proved: 34,000 grids, on platforms that were
  tiny, huge, upside down or in round numbers. Also 400 CSV files, pose by pose, and one of 200 MB on 1,
  2, 3 and 8 threads.
- Bad `--travel` requests, 200 million values on an axis, and the largest `--resolution`.
- A platform's file that's cut short, doubled or piped in, or has a repeated key or a byte order mark.
- Saving over the platform's file by a link, through a link, to a pipe, to a full disk, twice at once,
  and under four signals.

## 2027-01-08, at f84e519
This review looked where the one above didn't. I found one small bug, and no wrong answer, panic or
lost data. The code hasn't changed, so the slow row of travel is still open.

### Bug: a killed save can leave a large hidden file that later saves don't remove
Start two saves to one name, kill the second, and let the first finish. Then save again.

    big="--x -1200:1200:40 --y -1200:1200:40 --z -720:720:40 --roll -30:30:2 --pitch -30:30:2 --yaw -30:30:2"
    reachmap trainer.json $big --threads 1 --boxes a.csv & sleep 0.2
    reachmap trainer.json $big --threads 1 --boxes a.csv & sleep 1
    kill -KILL $!; wait
    reachmap trainer.json --boxes a.csv; ls -lA

- **Right:** no hidden file is left. NOTES.md says "SIGKILL leaves a hidden file, until the next save
  to that name."
- **Seen:** `.a.csv.0eee5bb517eccbf6-2.saving~` was still there after four more saves, in each of three
  tries. It held 350 to 580 MB. a.csv itself was fine, and a save that's killed while it's the only one
  is cleaned up as promised.

### For the owner to decide
1. **A very fine map is over 20 times slower if the ground's origin is far from the platform.** Make
   near.json by dividing each of the trainer's numbers by 10, and far.json by then adding 20000 to each
   base's x. These print the same counts, in **2 s and 46 s** on four cores:

       rest="--y -0.6:0.6:0.02 --z 57.6:58.8:0.02 --roll -0.3:0.3:0.01 --pitch -0.3:0.3:0.01 --yaw -0.3:0.3:0.01"
       reachmap near.json --x -0.6:0.6:0.02 $rest
       reachmap far.json --x 19999.4:20000.6:0.02 $rest

   At 5 m it takes 19 s. By README.md this grid suits blocks and `--boxes /dev/null` is slower, but that
   cuts the 46 s to 15 s. I don't count it as a bug, since it takes half a billion boxes to get there,
   and the trainer's usual fine map still takes 0.4 s at 20 m.
2. **Angles don't wrap at 180 degrees.** Negate the x and y of each of the trainer's `cabin` mounts, so
   that it rests at a yaw of 180. `--yaw 180 --travel yaw` prints `-35.6 2+  +0.0 --`, though it can turn
   35.6 degrees each way. `--yaw 175:185:5` is refused, so one request can't ask for 5 degrees each way.
3. **The counts include the mirror image below the base.** On the trainer, with x and y at
   `-1200:1200:100`, `--z -700:700:100` has 1,353 reachable poses and `--z -4700:700:100` has 2,706.
   README.md warns of it, but the output doesn't.
4. **Two small things about input.** A range that's given twice, as in `--x -500:500:100 --x 0`, drops
   the first without a word. A coordinate of `1.1e-13`, which a script may write for zero, is refused
   as "out of range", when its fault is too many decimals.

### What I tried
- Coarse slices, at resolutions of 2 to 8, with held ranges and sampled axes: 9.5 million cells against
  the saved boxes. I checked 371,000 edges against a separate model that solves for each limit, and
  125,000 that had no cell to start from against their own boxes.
- The ticket's first "must hold": those 19,500 requests, each with a travel too, printed the same as a
  build from before the ticket (b51264d).
- Other shapes of platform: hung from above, on a wall, nearly flat, with level legs, with shared
  mounts, and far from the origin. 1,000 large maps, of up to 311 million boxes, printed the same with
  and without `--boxes`. 47 more printed the same with AVX2 alone, under valgrind.
- Time, with up to millions of held combinations: 3,600 slices, and about 390,000 tables of travel, most
  of them out of reach. None took more than a few seconds on one thread. Four grids with only two to
  five axes varying each ran about three times as fast on four threads as on one.
- Pipes that stall for two minutes on input or output, a pipe that doesn't block, and a closed or full
  standard output. A save that's suspended for two minutes, hung up on under nohup, cut off by a limit
  on file size, or has its folder moved or removed. Signals after a save, during a slow travel.
- Odd numbers in options and in JSON, deeply nested JSON, odd file names, and huge values of `--threads`.
