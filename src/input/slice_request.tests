import ../geometry/grid { Side }
import ../tests/samples
import ./holds { OffGrid }

fn request(text: Str) -> SliceRequest { SliceRequest.read(text) else panic("that's a request") }

test "a request is read from its text, and written the same way" {
  text = each("x,z", "yaw,y,roll=10", "x,y,z=-0.5,yaw=0", "x,z,roll=-10:2.5,y=1")
  expect request(text).text() == text
}

test "a faulty request is refused" {
  faulty = each("", "x", "x,x", "x,w", "x,y,", "x,y,z", "x,y,z=a", "x,y,y=1", "x,y,z=1,z=1")
  expect SliceRequest.read(faulty) is none
}

test "an axis is held where it's asked to be, or else at its middle" {
  mapped = samples.grid_of([(:roll, -10, 10, 5), (:yaw, 0, 30, 10)])
  expect request("z,x,roll=10").slice(mapped)
    == Slice { across: :z, up: :x, held: grid.PoseBox.only([0, 0, 0, 4, 0, 1]) }
  expect request(each("z,x,roll=7", "z,x,roll=15")).slice(mapped) fails OffGrid { axis: :roll }
}

test "a held range has two values, in order" {
  values = each("5:", ":5", ":", "5:0", "0:10:5", "0:a", "0:0.0001")
  expect SliceRequest.read("x,z,roll={values}") is none
}

test "a range is held from one grid value to another, and never along the slice" {
  mapped = samples.grid_of([(:roll, -10, 10, 5)])
  expect request("x,z,roll=-5:10").slice(mapped).held.side(:roll) == Side { first: 1, last: 4 }
  expect request("x,z,roll=5:5") == request("x,z,roll=5")
  expect SliceRequest.read("x,roll,roll=-5:10") is none
  values = each("-10:7", "-7:10", "-15:10", "-10:15")
  expect request("x,z,roll={values}").slice(mapped) fails OffGrid { axis: :roll }
}
