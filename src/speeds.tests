expect parse("3") == 3
expect parse("0.4999") == 0.49

test "other text isn't a speed" {
  expect parse(each("", "-0.001", "999.9", "NaN", "inf", "1e300", "3 mph")) is none
}
