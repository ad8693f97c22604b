test "thousands may be grouped in any usual way" {
  expect read_whole(each("1250000", " 1,250,000 ", "1.250.000", "1 250\u{a0}000")) == 1_250_000
}

test "fractions, signs and other text aren't counts" {
  expect read_whole(each("", "12.5", "0.125", "1,250.000", "1250,000", ",250", "-3", "1e3", "tíu"))
    is none
  expect read_whole("9".repeat(30)) is none
}

test "a percentage may have a decimal comma and a sign" {
  expect read_percent(each("95.5", "95,50", " 95,5 % ")) == 9550
  expect read_percent(each("", "%", "95.555", "-5", "9.5.5", "95.-5")) is none
}

test "what's written reads back the same" (count: Size) {
  expect read_whole(count.with_commas()) == count
  expect read_percent(percent(count)) == count
}

test "a chance has three significant digits" {
  expect [1.0, 0.19022, 0.06787, 0.0000012, 0.0].map(chance)
    == ["100%", "19.0%", "6.79%", "0.000120%", "0%"]
}

test "decimals after spaced thousands aren't read as more thousands" {
  expect read_whole("12 500,000") is none
}

test "groups are thousands exactly when one kind of mark parts them all" {
  marks: List<Text> = [",", ".", " ", "\u{a0}", "\u{202f}"]
  (first, second) = (each(0..5), each(0..5))
  is_one_kind = first == second or (first >= 2 and second >= 2)
  expect read_whole("1{marks[first]}250{marks[second]}500")
    == if is_one_kind { some(1_250_500) } else { none }
}
