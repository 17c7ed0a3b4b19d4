// Writes boxes as CSV. No cell ever needs quotes.
import ./grid { Axis, Grid }
import ./mapper { MarkedBox }

pub fn header() -> Text {
  Axis.all.map(axis => "{axis.name}_from,{axis.name}_to,").join("") + "verdict,leg,limit\n"
}

pub fn rows(mapped: Grid, boxes: [MarkedBox]) -> Text {
  var rows = ""
  for marked in boxes {
    for axis in Axis.all {
      span = mapped.span(marked.box, axis)
      for value in [span.low, span.high] {
        grid.write_value(edit rows, value)
        rows.push(',')
      }
    }

    match marked.verdict {
      :reachable => rows.add("reachable,,\n")
      :impossible(limit) => rows.add("impossible,{limit.leg + 1},{limit.stop.name}\n")
      :uncertain => rows.add("uncertain,,\n")
    }
  }

  rows
}
