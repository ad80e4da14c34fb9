fn are_same(a: Str, b: Str) -> Bool {
  sponsor_key(a) is not none and sponsor_key(a) == sponsor_key(b)
}

test "an address matches whatever its case, and a number however it's written" {
  expect are_same("gran@example.com", " Gran@Example.COM ")
  expect are_same("4155550100", each("(415) 555-0100", "+1 415.555.0100"))
  expect are_same("4155550100", "\u{202d}(415)\u{a0}555\u{2011}0100\u{202c}")
}

test "a number matches with or without its country's code" {
  expect are_same("+61 412 345 678", "0412 345 678")
}

test "an extension doesn't make a second sponsor" {
  expect sponsor_key("415-555-0100 (12)") is none
}

test "different people stay apart" {
  expect not are_same("gran@example.com", "gran@example.org")
  expect not are_same("415 555 0100", "515 555 0100")
}

test "anything else is refused, so that unknown sponsors don't all share a cap" {
  expect sponsor_key(each("", "none", "gran@", "555-0100", "415 555 0100 x12")) is none
}
