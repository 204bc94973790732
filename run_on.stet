// Notices text that runs on after a whole code, as when a customer gives two codes as one.
//
// Such a text passes the last code's tag check, so it looks like one long code from that release.
// To tell, this asks of each beginning of the text what `Plan.decode` would: that it ends with a
// tag, that it passes the CRC of the tag's plan, and that it holds a chain and nothing more.
//
// Decoding each beginning afresh would take quadratic time. So both checks are kept running, and
// each plan reads the chain at most twice.
import ./archive { Archive }
import ./bits { Symbol }
import ./release_tag { Release, RunningTag, tag_size }
import ./spelling { RunningCrc }

// Whether the symbols begin with a whole code that the archive can expand.
internal fn begins_with_code(symbols: [Symbol], archive: Archive) -> Bool {
  claim never panics
  claim terminates

  var tag = RunningTag.new(), crc = RunningCrc.new(), chain_sizes = Map<Release, Int?>()
  for at, symbol in symbols {
    invariant crc.size <= max(at - tag_size, 0)

    tag.add(symbol)
    beginning = symbols[..at + 1]
    release = tag.read(beginning) else continue
    plan = archive.plan(release) else continue

    crc.catch_up(beginning[..beginning.size - tag_size])
    payload_size = plan.payload_size(crc) else continue

    // A plan's chain ends at the same place in every beginning, and at most one symbol pads it.
    chain_size = chain_sizes.get_or_insert_by(release, () => plan.chain_size(symbols)) else continue
    if not (payload_size - 1 <= chain_size <= payload_size) { continue }
    _ = plan.unpack(symbols[..payload_size]) catch _ { continue }
    return true
  }

  false
}
