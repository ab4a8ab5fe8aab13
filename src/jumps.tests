import ./helpers { here }

test "a jump host is shown as it would be written" {
  text = each("a", "ann@b:2222", "[::1]:3")
  expect "{parse(text, here())}" == text
}
