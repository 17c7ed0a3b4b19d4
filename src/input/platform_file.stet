// Reads a platform from its JSON file.
import json
import ../geometry/grid { Thousandths, max_length }
import ../geometry/platform { Platform }

pub fn parse(source: [u8]) -> Platform {
  json.decode_strict<Platform>(source) catch e {
    if not is_too_fine(e, source) { fail e }
    fail json.Error { ..e, reason: "must have at most 3 digits after the point" }
  }
}

const number_chars = ascii_set("+-.0123456789Ee")

// If a number has an exponent and too many decimals, as 1e-4 does, std/json says that it's out of
// range. That would mislead, so this tells it from one that's really too large.
fn is_too_fine(fault: json.Error, source: [u8]) -> Bool {
  start = fault.offset else return false
  says_out_of_range(fault)
    and source[start..source.skip(start, number_chars)].to_float() is some(millimeters)
    and 1000.0 * millimeters.abs() <= F64(max_length)
}

// That fault has no `cause` of its own. So as not to rely on its wording, this compares it with
// what std/json says of a huge number.
fn says_out_of_range(fault: json.Error) -> Bool {
  _ = json.decode_strict<Thousandths>("1e30") catch huge { return fault.reason == huge.reason }
  panic("1e30 is too large for thousandths in 64 bits")
}
