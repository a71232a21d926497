// Undoes what some WHOIS clients do to a query, which they take for a domain name (RFC 3492).

const prefix = "xn--"

// These are the RFC's parameters.
const base = 36
const min_threshold = 1
const max_threshold = 26
const skew = 38
const damp = 700
const initial_bias = 72
const initial_code = 128

// Replaces each piece between spaces or dots that begins with xn-- by the text that it encodes. A
// piece that doesn't decode is left as it is.
pub fn decode_pieces(query: Str) -> Text {
  var decoded = "", piece = ""
  for char in query.chars {
    if char.is_space() or char == '.' {
      decoded.add(decode_piece(piece) else piece)
      decoded.push_char(char)
      piece.clear()
    } else {
      piece.push_char(char)
    }
  }

  decoded + (decode_piece(piece) else piece)
}

fn decode_piece(piece: Str) -> Text? {
  if not piece.first_bytes(prefix.size).equals_no_case_ascii(prefix) { return none }
  decode(piece[prefix.size..])
}

// The text's ASCII characters come first, and then a hyphen if there are any. Each number after
// that says which character to insert next, and where.
fn decode(encoded: Str) -> Text? {
  if not encoded.bytes.is_ascii() { return none }
  hyphen = encoded.find_last('-') else 0
  var chars = encoded[..hyphen].char_list()
  var digits = encoded.bytes[if hyphen > 0 { hyphen + 1 } else { 0 }..]

  var code = initial_code, at = 0, bias = initial_bias
  while not digits.is_empty() {
    (delta, rest) = try read_number(digits, bias)
    places = chars.size + 1
    moved = try at.checked_add(delta)
    code = try code.checked_add(moved / places)
    chars.insert(moved % places, try Char.of(try u32.of(code)))

    bias = adapt(delta, places, is_first: at == 0)
    at = moved % places + 1
    digits = rest
  }

  var text = ""
  for char in chars { text.push_char(char) }
  text
}

// Returns the first number in these digits, and the digits after it.
fn read_number(digits: [u8], bias: Int) -> (Int, [u8])? {
  var number = 0, weight = 1
  for at, byte in digits {
    digit = try digit_value(byte)
    number = try number.checked_add(try weight.checked_mul(digit))
    threshold = (base * (at + 1) - bias).clamp(min_threshold, max_threshold)
    if digit < threshold { return (number, digits[at + 1..]) }
    weight = try weight.checked_mul(base - threshold)
  }

  none
}

fn digit_value(byte: u8) -> Int? {
  if byte.is_letter() { return Int(byte.lower_ascii() - 'a') }
  if byte.is_digit() { Int(byte - '0') + 26 } else { none }
}

// Returns the bias for the next number.
fn adapt(delta: Int, places: Int, is_first: Bool) -> Int {
  var scaled = delta / if is_first { damp } else { 2 }, bias = 0
  scaled += scaled / places
  while scaled > (base - min_threshold) * max_threshold / 2 {
    scaled /= base - min_threshold
    bias += base
  }

  bias + (base - min_threshold + 1) * scaled / (scaled + skew)
}
