test "reads seconds, with or without minutes and decimals" {
  expect parse("4") == 4000
  expect parse("2.35") == 2350
  expect parse("0.007") == 7
  expect parse("90") == 90_000
  expect parse("1:02.5") == 62_500
  expect parse("1000000000") == max_millis
}

test "refuses anything else" {
  expect parse(each("", ".", "1.", ".5", "-1", "+1", "1.0005", "1:5", "1:60", "1:02:03", "4s"))
    is none
}

test "refuses a number that is too large" {
  expect parse(each("1000000000.001", "9223372036854775807", "9223372036854775807:00")) is none
  expect parse(each("9223372036854775.999", "153722867280912930:59")) is none
}

test "a printed position reads back" (position: Millis) {
  expect parse(clock(position)) == position
}

test "writes positions and lengths" {
  expect clock(62_500) == "1:02.500"
  expect [0, 50, 2350, 10_000].map(ms => seconds(ms)) == ["0 s", "0.05 s", "2.35 s", "10 s"]
}
