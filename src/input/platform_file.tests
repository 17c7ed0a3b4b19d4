import ../tests/samples

fn refusal(from: Str, to: Str) -> Text {
  _ = parse(samples.trainer_json.replace(from, to)) catch e { return "{e}" }
  "accepted"
}

test "a faulty platform is refused, with the place and the reason" {
  expect refusal("1850", "2851") == `"legs[0]": shortest is more than longest`
  expect refusal("1850", "-1") == `"legs[0].shortest": must be 0 to 100000`
  expect refusal("1850", "1850.0001")
    == `"legs[0].shortest": must have at most 3 digits after the point`
  expect refusal("-2000", "-100001") == `"legs[0].base[2]": must be -100000 to 100000`
  expect refusal(", -2000", "") == `"legs[0].base": has the wrong number of items`
  expect refusal("longest", "longst")
    == `"legs[0]": line 3: longst isn't allowed here. Did you mean longest?`
  expect parse(`{"legs": []}`) fails json.Error { path: "legs", .. }
}

type Digits = Int where -999_999 <= it <= 999_999
type Exponent = Int where -30 <= it <= -1

// Writes digits times a negative power of ten with no exponent, as in -0.0012.
fn written_out(digits: Int, exponent: Int) -> Text {
  padded = digits.abs().zero_pad(1 - exponent)
  point = padded.size + exponent
  "{if digits < 0 { "-" } else { "" }}{padded[..point]}.{padded[point..]}"
}

test "a number gets the same answer with an exponent as without one" (
  digits: Digits,
  exponent: Exponent,
) {
  (field, mark) = (each("1772.7", "1103.2", "1850", "2850"), each("e", "E"))
  expect refusal(field, "{digits}{mark}{exponent}") == refusal(field, written_out(digits, exponent))
}

test "only a number that's too large is called out of range" {
  for number in ["1e-400", "-1e-99999999999999999999", "1.2345e0", "9.99999999e+4"] {
    expect refusal("1772.7", number)
      == `"legs[0].base[0]": must have at most 3 digits after the point`
  }

  for number in ["1e19", "-1e400", "1.2345e30"] {
    expect refusal("1772.7", number) == `"legs[0].base[0]": is out of range`
  }

  // The reader skips a byte order mark, which mustn't shift where the number is looked for.
  marked = concat(["\u{feff}", samples.trainer_json.replace("1772.7", "1e-4")])
  expect parse(marked) fails json.Error { reason: "must have at most 3 digits after the point", .. }

  // Here the fault is that it's a number at all.
  expect refusal("[1772.7, 312.6, -2000]", "1e-4") == refusal("[1772.7, 312.6, -2000]", "1")
}
