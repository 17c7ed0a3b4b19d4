// What the tests share: a sample platform, and the legs' lengths worked out in the textbook way.
import ./platform { Leg, Platform }

pub const trainer_json: [u8] = embed "../examples/trainer.json"

pub fn trainer() -> Platform { Platform.parse(trainer_json) }

// Returns a leg's length in millimeters, by floats and a rotation matrix. The pose is x, y, z,
// roll, pitch and yaw, each in thousandths.
pub fn length(leg: Leg, pose: [Int]) -> F64 {
  [x, y, z, roll, pitch, yaw] = pose.map(value => F64(value) / 1000.0) else panic("six values")
  (sr, cr) = (roll.to_radians().sin(), roll.to_radians().cos())
  (sp, cp) = (pitch.to_radians().sin(), pitch.to_radians().cos())
  (sy, cy) = (yaw.to_radians().sin(), yaw.to_radians().cos())
  matrix = [
    [cy * cp, cy * sp * sr - sy * cr, cy * sp * cr + sy * sr],
    [sy * cp, sy * sp * sr + cy * cr, sy * sp * cr - cy * sr],
    [-sp, cp * sr, cp * cr],
  ]

  var square = 0.0
  for row, position in [x, y, z] {
    var along = position - F64(leg.base[row].units) / 1000.0
    for column in 0..3 {
      along += matrix[row][column] * F64(leg.cabin[column].units) / 1000.0
    }

    square += along * along
  }

  square.sqrt()
}

// This is far more than the floats' error, and a thousandth of the program's own rounding.
pub const float_error = 1e-6
