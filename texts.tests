// Two low bits carry every four bytes, where the graph's 32 carry every four gigabytes.
test "each text is read back, whatever carries came before it" (all: List<Text>) {
  var narrow = Texts<2>.new(), wide = Texts<32>.new()
  for text in all {
    narrow.push(text)
    wide.push(text)
  }

  expect narrow.count() == all.size and wide.count() == all.size
  for at, text in all { expect narrow.get(at) == text and wide.get(at) == text }
}
