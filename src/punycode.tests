import ./idn_client

// These three are among the RFC's samples.
expect decode("3B-ww4c5e180e575a65lsy2b") == "3年B組金八先生"
expect decode("b1abfaaepdrnnbgefbaDotcwatmq2g4l") == "почемужеонинеговорятпорусски"
expect decode("-with-SUPER-MONKEYS-pc58ag80a8qai00g7n9n") == "安室奈美恵-with-SUPER-MONKEYS"

expect decode("dn32g") == "\u{10ffff}"

expect decode_pieces(" z.Xn--Mller-KVA..xn--zo-ija\txn--lee- ") == " z.Müller..zoë\tlee "

test "a piece that doesn't decode is left, and its neighbors are still decoded" {
  piece = each(
    "xn--mller-kv",           // It stops within a number.
    "xn--mller-kva,",         // A comma isn't a digit,
    "xn---kva",               // and nor is a hyphen that follows nothing.
    "xn--müller-kva",         // It isn't ASCII.
    "xn--ib9b",               // a surrogate
    "xn--en32g",              // past the last character
    "xn--{"9".repeat(99)}a",  // past any integer
    "a,xn--mller-kva",
    "xn-é",
  )
  expect decode_pieces("{piece} xn--zo-ija") == "{piece} zoë"
}

test "any text is decoded as it was before it was encoded" (text: Text) {
  expect decode(idn_client.encode(text)) == text
}

type Digit = Int where 0 <= it < 36

test "digits decode only to the text that has them as its encoding" (digits: List<Digit>) {
  encoded = "a-" + digits.map(digit => digit.to_radix(36, 1)).join("")
  if decode(encoded) is some(text) { expect idn_client.encode(text) == encoded }
}
