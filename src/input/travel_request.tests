import ../tests/samples
import ./holds { OffGrid }

fn request(text: Str) -> TravelRequest { TravelRequest.read(text) else panic("that's a request") }

test "a request is read from its text, and written the same way" {
  text = each("z", "yaw,pitch,roll,z,y,x", "x,z,roll=-10:10", "z,z=-0.5", "x,x=0:1")
  expect request(text).text() == text
}

test "a faulty request is refused" {
  axes = ["", "w", "x,", ",x", "x,x", "x=0", "x,roll=0,z"]
  holds = ["x,x=1:0", "x,x=0:1:1", "x,x=0,x=0", "x,z=1:0", "x,z=", "x,z=1,z=1"]
  expect TravelRequest.read(each(axes[..] + holds)) is none
}

test "an axis starts at the grid value that it's given, or else at its middle" {
  mapped = samples.grid_of([(:z, -10, 10, 5), (:yaw, 0, 30, 10)])
  expect request(each("yaw,z,z=10", "yaw,z,z=10:10")).travel(mapped)
    == Travel { axes: [:yaw, :z], start: grid.PoseBox.only([0, 0, 4, 0, 0, 1]) }
  expect request(each("z,z=7", "x,z=0:15")).travel(mapped) fails OffGrid { axis: :z }
}

test "an axis that moves can start from a range of grid values" {
  mapped = samples.grid_of([(:z, -10, 10, 5), (:yaw, 0, 30, 10)])
  expect request("yaw,z,z=-10:10,yaw=0:30").travel(mapped)
    == Travel { axes: [:yaw, :z], start: mapped.whole() }
  expect request(each("z,z=-7:5", "z,z=0:7", "z,z=0:15")).travel(mapped) fails OffGrid { axis: :z }
}
