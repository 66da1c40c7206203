expect read_weight("3.25") == 325
expect read_weight(" 3,2 ") == 320
expect read_weight(".07") == 7
expect read_weight("12") == 1200
expect read_weight("99999.99") == 9_999_999

test "anything but a positive number of whole hundredths is refused" {
  for typed in ["", ".", "0", "0.00", "-1", "1.255", "1,250", "1e2", "1.2.3", "two", "100000"] {
    expect read_weight(typed) is none
  }

  expect read_weight("9".repeat(40)) is none
}

expect carats(5) == "0.05 ct"
expect carats(1230) == "12.30 ct"
expect millimeters(1000) == "10"
expect millimeters(750) == "7.5"

test "what's shown reads back the same" (weight: Weight, length: Length) {
  expect read_weight(two_places(weight)) == weight
  expect read_length(millimeters(length)) == length
}
