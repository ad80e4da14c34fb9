fn are_same(a: Str, b: Str) -> Bool {
  sponsor_key(a) is not none and sponsor_key(a) == sponsor_key(b)
}

test "an address matches whatever its case, and a number however it's written" {
  expect are_same("gran@example.com", " Gran@Example.COM ")
  expect are_same("4155550100", each("(415) 555-0100", "+1 415.555.0100"))
  expect are_same("4155550100", "\u{202d}(415)\u{a0}555\u{2011}0100\u{202c}")
}

test "a number matches with or without its country's code" {
  expect are_same("+61 412 345 678", "0412 345 678")
}

test "an extension doesn't make a second sponsor" {
  expect sponsor_key(each("415-555-0100 (12)", "+1 415 555 0100 12", "415 555 0100 +12")) is none
}

test "different people stay apart" {
  expect not are_same("gran@example.com", "gran@example.org")
  expect not are_same("415 555 0100", "515 555 0100")
}

test "anything else is refused, so that unknown sponsors don't all share a cap" {
  expect sponsor_key(each("", "none", "gran@", "555-0100", "415 555 0100 x12")) is none
}

// `trunk` is dialed before a number at home, and `length` leaves it out.
table Country | code: Str | trunk: Str | length: Int {
  america     | "1"       | "1"        | 10
  australia   | "61"      | "0"        | 9
  britain     | "44"      | "0"        | 10
  france      | "33"      | "0"        | 9
  germany     | "49"      | "0"        | 11
  india       | "91"      | ""         | 10
  ireland     | "353"     | "0"        | 9
  nigeria     | "234"     | "0"        | 10
}

type Digit = Int where 0 <= it <= 9
type FirstDigit = Int where 2 <= it <= 9

test "however a number is dialed, it's one sponsor, and another number isn't" (
  first: FirstDigit,
  rest: [Digit; 10],
) {
  for country in Country.all {
    (code, trunk) = (country.code, country.trunk)
    number: Text = "{first}{rest[..country.length - 1].map(it => "{it}").join("")}"
    for prefix in ["+{code} ", "(+{code}) ", "00{code}-", "011 {code} "] {
      expect are_same("{trunk}{number}", "{prefix}{number}")
    }

    if trunk == "0" { expect are_same("0{number}", "+{code} (0){number}") }
    for at in max(number.size - 10, 0)..number.size {
      other: Text = "{number[..at]}{if number[at] == '7' { 8 } else { 7 }}{number[at + 1..]}"
      expect not are_same("+{code} {number}", "+{code} {other}")
    }
  }
}

test "any run of digits gets a key or a refusal, whatever its spacing" (digits: List<Digit>) {
  parts = digits.map(it => "{it}")
  for start in ["", "+", "00", "011"] {
    expect sponsor_key("{start}{parts.join("")}") == sponsor_key(" {start} {parts.join("-")}")
  }
}
