import ../tests/samples { range }

const fixed = Range.only(0)

test "a range has to end on a step" {
  expect Range.of(-10, 20, 10) == Range { start: -10, step: 10, last: 3 }
  expect Range.of(5, 5, 10) == Range { start: 5, step: 10, last: 0 }
  expect Range.of(0, 25, 10) is none
  expect Range.of(10, 0, 10) is none
  expect Range.of(0, 10, each(0, -5)) is none
  expect Range.of(0, max_length + 1, 1) is none
}

test "only a range's own values have an index" {
  expect [-20, -10, 0, 5, 20, 30].map(value => range(-10, 20, 10).index_of(value))
    == [none, 0, 1, none, 3, none]
}

test "a range is read from its text, and written the same way" {
  expect Range.read("-1.5:3:0.5") == range(-1500, 3000, 500)
  text = each("-1.5:3:0.5", "0", "100", "-0.001", "-100000:100000:200000")
  expect Range.read(text)?.text() == text
}

test "a value is written as its decimal, with no trailing zeros" (value: Int) {
  expect value_text(value) == Thousandths.units(value).text().without_trailing_zeros()
}

test "text that isn't a range is refused" {
  expect Range.read(each("", "a", "1:2", "1:2:1:1", "1::1", "0:1:0.0001", "100000.001")) is none
}

test "a grid counts its poses, and its whole box spans its ranges" {
  grid = Grid([range(-10, 20, 10), fixed, fixed, fixed, range(0, 4, 1), fixed])
  expect grid.pose_count == 20 and grid.whole().pose_count() == 20
  expect grid.span(grid.whole(), :x) == Interval { low: -10, high: 20 }
  pose = PoseBox.only([1, 0, 0, 0, 3, 0])
  expect Axis.all.map(axis => grid.span(pose, axis).low) == [0, 0, 0, 0, 3, 0]
}

test "an angle can't pass half a turn" {
  expect Grid([fixed, fixed, fixed, range(-180_000, 180_000, 1), fixed, fixed]) succeeds
  too_far = each(range(-180_001, 0, 1), range(0, 180_001, 1))
  expect Grid([too_far, fixed, fixed, fixed, fixed, too_far]) fails :angle_too_large(:yaw)
}

test "a grid's poses have to be countable" {
  million = range(1, 1_000_000, 1)
  expect Grid([million, million, million, fixed, fixed, fixed]).pose_count == max_poses
  expect Grid([million, million, million, fixed, fixed, range(0, 1, 1)]) fails :too_many_poses
}

test "halves share out a box's poses" {
  (axis, last) = (each(Axis.all), each(1..6))
  box = Grid([range(0, last, 1); axis_count]).whole()
  (lower, upper) = box.halves(axis)
  expect lower.pose_count() + upper.pose_count() == box.pose_count()
  for index in 0..=last {
    var point: Point = [0; axis_count]
    point[Int(axis)] = i32(index)
    expect lower.has(point) == (index <= last / 2) and upper.has(point) != lower.has(point)
  }
}
