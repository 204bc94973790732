// Hashes all that a code's meaning depends on, including the names that a backtrace shows.
import leb128
import xxh
import ./call_graph { CallGraph, FunctionId }
import ./numbering { Numbering }
import ./packing { format_version }
import ./release_tag { Release }
import ./spelling { Seed, check_bits }
import ./texts { Texts }

internal type Build = u64

// A code only has room for some of the hash.
internal fn seed_of(build: Build) -> Seed { Int(build >> (64 - check_bits)) }

internal fn build_of(
  graph: CallGraph,
  entries: [FunctionId],
  numbering: Numbering,
  release: Release?,
) -> Build {
  // The release seeds the hash, and no release is 0.
  var hasher = Hasher { hash: xxh.Xxh64.new(u64(release else 0)), waiting: [format_version] }
  hasher.add_texts(graph.names)
  hasher.add_texts(graph.labels)
  for node in numbering.nodes {
    hasher.add_count(node.end - node.first)
    for exit in numbering.exits_of(node) {
      callee = if exit.callee() is some(function) { Int(function) } else { -1 }
      for field in [Int(exit.site), callee, exit.addend, Int(exit.is_cut())] {
        leb128.put_signed(edit hasher.waiting, field)
      }
    }
  }

  for entry in entries { hasher.add_count(Int(entry)) }
  hasher.hash.add(hasher.waiting)
  hasher.hash.digest()
}

// The bytes are hashed in batches, since all of them would take as much memory as the graph.
type Hasher { hash: xxh.Xxh64, waiting: List<u8> }

const batch_size = 16_384

inline fn Hasher.add_count(edit self, count: Int) {
  if @waiting.size >= batch_size {
    @hash.add(@waiting)
    @waiting.clear()
  }

  leb128.put(edit @waiting, u64(count))
}

fn Hasher.add_texts(edit self, all: Texts<32>) {
  @add_count(all.count())
  for at in 0..all.count() {
    text = all.get(at)
    @add_count(text.size)
    @waiting.extend(text)
  }
}
