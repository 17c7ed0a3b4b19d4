# A map of the source
Start with main.stet, which calls everything else in order. Then read map/definition.stet, whose
first function says what the map is. The rest of map/, and all of blocks/, only find it faster.

| Folder | What it does | Start with |
|-|-|-|
| input/ | Reads the platform's file, and the requests for slices and travel | platform_file.stet |
| geometry/ | Has the grid and the legs, and bounds a leg's length over a box of poses | platform.stet, leg_bounds.stet |
| map/ | Splits boxes until the bounds settle them, on all threads, and tallies them | definition.stet, mapper.stet |
| blocks/ | Counts boxes in bulk, without making them | block.stet |
| views/ | Draws slices, and works out tables of travel | slice.stet, travel.stet |
| csv/ | Saves the boxes for `--boxes` | saving.stet |
| tests/ | Tests the whole command, and has the model, samples and generators that all tests share | command.tests, model.tests |

A module's own tests are beside it, and a folder's lemmas are in its proofs/. The files named true_
and exact_ say what the claims mean. They and tests/model.tests look like the code in places, but
must stay apart from it, or one slip would change both.

## Three ways to map a box
They all give the same map. map/method.stet picks one, and map/survey.stet shares out the work.
- **Plain splitting** (map/mapper.stet) bounds a box, halves it and repeats. It finds the slices'
  boxes, and counts a grid that only moves or only turns.
- **The walk** (map/walk.stet) makes the same splits, but bounds each box of angles only once, and
  all the legs in one vector. It finds the boxes for `--boxes`, and counts what doesn't suit blocks.
- **Blocks** count the boxes that the last levels of splitting would make, a whole column along z at
  a time. They suit a grid whose steps all move a mount about as far, with the cabin above the base.

## Counting a block
These are the steps, from the outside in. spot_check.stet tries them against plain splitting on each
run.

| Step | Files in blocks/ |
|-|-|
| Sort a block's boxes into layers, and set each one up to be counted | block, layer, sheet |
| Group a layer's columns into tiles, and drop the tiles and limits that can't matter | tile, hull, limit_set |
| Bound the legs for 16 boxes of angles at once | bundle |
| Estimate in floats where each limit cuts each column | estimate, rise, root, gauge |
| Add up the columns | sweep |
| Count a column again in integers, if rounding could have changed its count | recount, column |

## Finding where the cabin stops
A row of travel and a slice's edge both ask where a limit first stops the cabin. views/way.stet
states that question, views/search.stet answers it, and views/guide.stet only makes that quick.

## Three kinds of bounds
| File in geometry/ | What its bounds say of a box | Used by |
|-|-|-|
| leg_bounds | The leg's true length is within them at every pose. leg_lanes works out the same ones in vectors | Every verdict, and the search |
| inner_bounds | No part of the box has narrower usual bounds | Slices, and the search |
| close_bounds | No single pose is found to be farther past a limit | A search that has gone on for long |
