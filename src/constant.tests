test "a constant is digits, with an optional minus and optional decimals" {
  expect Constant.of(each("0", "365", "-2.5", "007.250", "-0", "9".repeat(1000))).is_valid()
}

test "a constant has digits on both sides of its point" {
  expect not Constant.of(each("", "-", ".", ".5", "-.5", "5.", "1..2", "1.2.3")).is_valid()
}

test "a constant has nothing else in it" {
  text = each("1e3", "1,000", "+1", "--1", "1-", "1.-2", " 1", "1 ", "1\n", "1_0", "0x1", "١")
  expect not Constant.of(text).is_valid()
  expect not Constant.of(['1', each(0, '/', ':', 0xF1)]).is_valid()
}
