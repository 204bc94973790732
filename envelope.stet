// Wraps a saved plan, so that damage to it shows.
//
// First come a signature, a version and the size of the contents. The contents follow, and then a
// CRC-32 of all that. Every version has this same envelope.
import crc

// `unknown_version` means that the bytes are intact, but a later version of the package saved them.
pub type LoadError = not_a_plan | damaged | unknown_version(u8)

LoadError is Shown {
  fn text(self) -> Text {
    match self {
      :not_a_plan => "this isn't a saved plan"
      :damaged => "the saved plan has been cut short, added to or changed"
      :unknown_version(number) =>
        "the plan was saved in format {number}, which needs a later callchain"
    }
  }
}

const signature = "callchain"
const version: u8 = 1
const version_at = signature.size
const size_at = version_at + 1
const header_size = size_at + 8
const crc_size = 4

internal fn wrap(contents: [u8]) -> List<u8> {
  claim is_intact(result) and contents_of(result) == contents

  var saved = copy signature.bytes
  saved.push(version)
  saved.put_be64(u64(contents.size))
  saved.reserve_exact(contents.size + crc_size)
  saved.extend(contents)
  saved.put_be32(crc.crc32(0, saved))
  saved
}

internal fn unwrap(saved: [u8]) -> [u8] fails LoadError {
  claim never panics
  claim succeeds == is_intact(saved)
  claim if succeeds { result == contents_of(saved) }

  if not saved.starts_with(signature) { fail LoadError.not_a_plan }

  end = saved.size - crc_size
  if end < header_size
      or saved.load_be64(size_at) != u64(end - header_size)
      or saved.load_be32(end) != crc.crc32(0, saved[..end]) {
    fail LoadError.damaged
  }

  if saved[version_at] != version { fail LoadError.unknown_version(saved[version_at]) }
  saved[header_size..end]
}

// The claims above are written in terms of these definitions.

internal spec fn is_intact(saved: [u8]) -> Bool {
  end = saved.size - crc_size
  end >= header_size
    and signature.bytes.is_prefix_of(saved)
    and saved[version_at] == version
    and saved[size_at..header_size].load_be64(0) == end - header_size
    and saved[end..].load_be32(0) == crc.crc32_of(0, saved[..end])
}

internal spec fn contents_of(saved: [u8]) -> [u8] {
  if saved.size < header_size + crc_size { [] } else { saved[header_size..saved.size - crc_size] }
}

// Whether `found` is `saved` cut short, added to, or changed in the byte at this position.
internal spec fn is_damaged(saved: [u8], found: [u8], at: Int) -> Bool {
  found != saved
    and (found.is_prefix_of(saved)
      or saved.is_prefix_of(found)
      or (0 <= at < saved.size
        and found.size == saved.size
        and found == saved.with_item_at(at, found[at])))
}

internal proof fn damage_shows(saved: [u8], found: [u8], at: Int) {
  require is_intact(saved), is_damaged(saved, found, at)

  claim not is_intact(found)

  end = saved.size - crc_size
  if found.size == saved.size and 0 <= at < end {
    crc.crc32_shows_change(0, saved[..end], at, found[at])
  }
}
