// What a WHOIS client does to a query that it takes for a domain name.

pub fn as_sent(query: Str) -> Text {
  query.split(' ').map(name => name.split('.').map(label => to_ascii(label)).join(".")).join(" ")
}

fn to_ascii(label: Str) -> Text {
  if label.bytes.is_ascii() { copy label } else { "xn--{encode(label)}" }
}

// RFC 3492, section 6.3.
pub fn encode(text: Str) -> Text {
  codes = text.chars.map(char => Int(char))
  var out = ""
  for char in text.chars {
    if Int(char) < 128 { out.push_char(char) }
  }

  basic = out.size
  if basic > 0 { out.push('-') }

  var code = 128, delta = 0, bias = 72, done: Int = basic
  while codes.filter(other => other >= code).min() is some(next) {
    delta += (next - code) * (done + 1)
    for other in codes {
      if other < next { delta += 1 }
      if other != next { continue }
      out.add(digits(delta, bias))
      bias = adapt(delta, done + 1, done == basic)
      delta = 0
      done += 1
    }

    delta += 1
    code = next + 1
  }

  out
}

fn digits(number: Int, bias: Int) -> Text {
  alphabet = "abcdefghijklmnopqrstuvwxyz0123456789"
  var out = "", rest = number, k = 36
  loop {
    threshold = if k <= bias { 1 } else if k >= bias + 26 { 26 } else { k - bias }
    if rest < threshold { return out + alphabet[rest..rest + 1] }
    digit = threshold + (rest - threshold) % (36 - threshold)
    out.add(alphabet[digit..digit + 1])
    rest = (rest - threshold) / (36 - threshold)
    k += 36
  }
}

fn adapt(delta: Int, count: Int, is_first: Bool) -> Int {
  var rest = if is_first { delta / 700 } else { delta / 2 }, k = 0
  rest += rest / count
  while rest > 455 {
    rest /= 35
    k += 36
  }

  k + 36 * rest / (rest + 38)
}

expect as_sent("Z.Müller, Zoë 王伟") == "Z.xn--Mller,-3ya xn--Zo-ija xn--cpqu10g"
