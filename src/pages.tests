expect changed("aabbcc", "aabbcc", 2).is_empty()
expect changed("aabbcc", "xabbcx", 2) == [0, 2]
expect changed("", "", 4).is_empty()

expect is_mix_of("aaBBcc", "aabbcc", "AABBCC", 2)
expect not is_mix_of("aaBbcc", "aabbcc", "AABBCC", 2)

test "the last page may be short" {
  expect count(5, 2) == 3
  expect page("aabbc", 2, 2) == "c".bytes
  expect changed("aabbc", "aabbx", 2) == [2]
  expect changed("ab", "ax", 64) == [0]
}

test "the changed pages are those that hold a changed byte" (bytes: List<(u8, Bool)>) {
  page_size = each(1, 2, 3, 8)
  before = bytes.map(((byte, _)) => byte)
  after = bytes.map(((byte, is_changed)) => if is_changed { ~byte } else { byte })

  var expected = List<Int>()
  for at, (_, is_changed) in bytes {
    if is_changed { expected.push_unique(at / page_size) }
  }

  expect changed(before, after, page_size) == expected
}
