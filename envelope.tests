test "a later version's bytes are told apart from damaged ones" {
  var saved = wrap("plan")
  expect unwrap(saved) == "plan".bytes

  saved[version_at] = 2
  expect unwrap(saved) fails :damaged

  saved.truncate(saved.size - crc_size)
  saved.put_be32(crc.crc32(0, saved))
  expect unwrap(saved) fails :unknown_version(2)
}
