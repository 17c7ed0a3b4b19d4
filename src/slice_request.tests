import ./model

fn request(text: Str) -> SliceRequest { SliceRequest.read(text) else panic("that's a request") }

test "a request is read from its text, and written the same way" {
  text = each("x,z", "yaw,y,roll=10", "x,y,z=-0.5,yaw=0")
  expect request(text).text() == text
}

test "a faulty request is refused" {
  faulty = each("", "x", "x,x", "x,w", "x,y,", "x,y,z", "x,y,z=a", "x,y,y=1", "x,y,z=1,z=1")
  expect SliceRequest.read(faulty) is none
}

test "an axis is held where it's asked to be, or else at its middle" {
  mapped = model.grid_of([(:roll, -10, 10, 5), (:yaw, 0, 30, 10)])
  expect request("z,x,roll=10").slice(mapped)
    == Slice { across: :z, up: :x, held: grid.PoseBox.only([0, 0, 0, 4, 0, 1]) }
  expect request(each("z,x,roll=7", "z,x,roll=15")).slice(mapped) fails OffGrid { axis: :roll }
}
