// Keeps the current call chain in one running integer, so that a short error code can be expanded
// into a full backtrace.
//
// Describe the program in a CallGraph, and make a Plan of it. Each thread then has an Encoder,
// which is given a Step at each call and return. A desk loads each release's saved Plan into an
// Archive.

pub module

import ./archive
import ./backtrace
import ./bits { Symbol }
import ./build_hash { Build, build_of, seed_of }
import ./call_graph
import ./description
import ./edges { edges_by_caller, edges_from, exits_are_grouped, is_numbering_of }
import ./encoder
import ./envelope
import ./lines
import ./numbering { Exit, Numbering }
import ./packing
import ./pieces { calls_of_pieces, pieces_of }
import ./release_tag
import ./saved_plan
import ./segments { calls_in, is_chain }
import ./spelling { RunningCrc, Seed }
import ./steps { Steps, is_step_of, takes_exit }

pub type CallGraph = call_graph.CallGraph
pub type FunctionId = call_graph.FunctionId
pub type SiteId = call_graph.SiteId
pub type Encoder = encoder.Encoder
pub type Step = encoder.Step
pub type Mark = encoder.Mark
pub type Backtrace = backtrace.Backtrace
pub type Run = backtrace.Run
pub type Call = backtrace.Call
pub type Calls = backtrace.Calls
pub type EndLines = lines.EndLines
pub type DecodeError = spelling.DecodeError
pub type PathLimit = numbering.PathLimit
pub type Release = release_tag.Release
pub type ReleaseError = spelling.ReleaseError
pub type LoadError = envelope.LoadError
pub type Archive = archive.Archive
pub type Expansion = archive.Expansion
pub type AddError = archive.AddError
pub type ExpandError = archive.ExpandError

// A function needs one number for itself, and at least one for each call that it can make.
pub data TooManyCalls { function: Text, max_paths: Int }

TooManyCalls is Shown {
  fn text(self) -> Text {
    "{@function} makes too many calls for a max_paths of {@max_paths}"
  }
}

// The numbering of one build. It never changes, so threads can share it.
pub type Plan {
  pub readonly graph: CallGraph,
  pub readonly release: Release?,
  internal readonly entries: List<FunctionId>,
  internal readonly max_paths: PathLimit,
  internal readonly numbering: Numbering,
  internal readonly steps: Steps,
  internal readonly build: Build,
  internal readonly seed: Seed,
}
  claim packing.are_entries(@entries, @numbering)
  claim @numbering.nodes.size == @graph.names.count()
    and is_numbering_of(@numbering, @graph.sites())
  claim @steps.are_for(@numbering.exits)
  claim @seed == seed_of(@build)

// `entries` are the functions where a chain can begin, such as main and those that threads start
// in. The running integer stays below `max_paths`. A release number is part of the build, and each
// code carries it.
pub fn Plan.new(
  take graph: CallGraph,
  entries: [FunctionId],
  max_paths: PathLimit = Int.max_value(),
  release: Release? = none,
) -> Plan fails TooManyCalls {
  require not entries.is_empty(), entries.all(entry => graph.has(entry))

  claim fails
    == any caller in 0..graph.names.count() { edges_from(graph.sites(), caller).size >= max_paths }
  claim if succeeds { identical(result.graph, graph) and result.entries == entries }
  claim if succeeds { result.release == release }
  claim if succeeds {
    every node in result.numbering.nodes { node.path_count <= max_paths }
  }

  numbered = numbering_of(graph, entries, max_paths)
  proof exits_are_grouped(numbered, graph.sites())
  by_site = Steps.of(numbered, graph.callers.size)
  build = build_of(graph, entries, numbered, release)
  Plan {
    graph,
    release,
    entries,
    max_paths,
    numbering: numbered,
    steps: by_site,
    build,
    seed: seed_of(build),
  }
}

fn numbering_of(graph: CallGraph, entries: [FunctionId], max_paths: PathLimit) -> Numbering
    fails TooManyCalls {
  by_caller = edges_by_caller(graph)
  for function in 0..by_caller.function_count() {
    if by_caller.leaving(function).size >= max_paths {
      fail TooManyCalls { function: graph.names.get(function), max_paths }
    }
  }

  Numbering.new(by_caller, entries.map(entry => Int(entry)), max_paths)
}

// Returns all of the plan as bytes, which this and later versions of the package can load.
pub fn Plan.save(self) -> List<u8> { saved_plan.save(self) }

// Returns the plan that was saved, which is the same build in every way.
pub fn Plan.load(saved: [u8]) -> Plan fails LoadError { saved_plan.load(saved) }

// Returns an encoder for a thread that's starting in one of the plan's entries.
pub fn Plan.encoder(self, entry: FunctionId) -> Encoder {
  if not @entries.has(entry) { panic("a chain has to begin at one of the plan's entries") }
  Encoder.at(entry, @build)
}

// Returns the step for a direct call. It's always the same, so it can be kept in a `const`.
pub inline fn Plan.step(self, site: SiteId) -> Step {
  claim result == @step_to(site, result.callee)

  @steps.direct(site)
}

// Returns the step for a call that turned out to reach `callee`. An indirect call can reach any of
// the plan's functions, and a direct one only its own.
pub inline fn Plan.step_to(self, site: SiteId, callee: FunctionId) -> Step {
  claim every at, exit in @numbering.exits {
    if takes_exit(site, callee, @numbering.exits, at) { is_step_of(result, exit, callee) }
  }

  @steps.to(@numbering, site, callee)
}

// Returns the chain that one of this build's encoders is in now.
pub fn Plan.backtrace(self, running: Encoder) -> Backtrace {
  claim running.build == @build and result.build == @build
  claim if is_chain(@numbering, running.state()) {
    result.entry == running.entry and result.unfolded() == calls_in(@numbering, running.state())
  }

  @check_build(running.build)
  var chain = Backtrace.at(running.entry, @build), path = List<Exit>()
  pieces = pieces_of(@numbering, running)
  for at, piece in pieces {
    invariant chain.entry == running.entry and chain.build == @build
    invariant if is_chain(@numbering, running.state()) {
      chain.unfolded() == calls_of_pieces(@numbering, pieces[..at])
    }

    match piece {
      :segment(segment) => {
        path = @numbering.path(Int(segment.start), segment.number, path)
        chain.add(path, segment.next, segment.times)
      }
      :repeat(repeat) => if not chain.repeat(repeat.period, repeat.length) {
        panic("a repeat follows its first trip")
      }
    }
  }

  chain
}

// Returns the code for the chain that one of this build's encoders is in now, such as "7K2M-Q0".
pub fn Plan.code(self, running: Encoder) -> Text {
  claim running.build == @build
  claim if packing.can_be_packed(@numbering, running) {
    chain = @decode(result)
    chain.entry == running.entry and chain.unfolded() == calls_in(@numbering, running.state())
  }

  @check_build(running.build)
  spelling.spell(packing.pack(@numbering, @entries, running), @seed, @release)
}

// Expands a code that this build made. It ignores case, spaces, dashes and invisible characters,
// and reads the letters O, I and L as digits.
pub fn Plan.decode(self, code: Str) -> Backtrace fails DecodeError {
  // Nothing that a customer reads out can crash the decoder, or hang it.
  claim never panics
  claim terminates
  claim if succeeds { result.build == @build }

  @unpack(spelling.unspell(code, @seed, @release))
}

// A code's payload is its symbols without the check and the tag.
internal inline fn Plan.unpack(self, payload: [Symbol]) -> Backtrace fails DecodeError {
  packing.unpack(@numbering, @entries, @build, payload)
}

// Returns none unless the symbols so far pass this build's check.
internal fn Plan.payload_size(self, crc: RunningCrc) -> Size? { crc.payload_size(@seed) }

// Returns how many symbols the chain at the start of these reaches into, if there is one.
internal fn Plan.chain_size(self, symbols: [Symbol]) -> Int? {
  packing.packed_size(@numbering, @entries, @build, symbols) catch _ { return none }
}

// Returns the number of the release that a code is from, with no plan at hand. It reads the
// characters as `Plan.decode` does.
pub fn release_of(code: Str) -> Release fails ReleaseError {
  claim never panics
  claim terminates

  spelling.release_of(code)
}

// Returns a line for each call, innermost first, with recursion counted. With `end_lines`, that
// many stay at each end, besides the first. A count stays with all its lines if it's ten or more,
// or if they reach an end. Each stretch of two or more other lines becomes a note of how many.
pub fn Plan.describe(self, chain: Backtrace, end_lines: EndLines? = none) -> Text {
  claim chain.build == @build

  @check_build(chain.build)
  description.describe(chain, @graph, end_lines)
}

// Two plans of one build may save to different bytes. This compares more than their hashes, so it's
// never wrong.
pub fn Plan.is_same_build(self, other: Plan) -> Bool {
  @build == other.build
    and @release == other.release
    and @graph == other.graph
    and @entries == other.entries
    and @numbering == other.numbering
}

// Another build's numbers and ids would stand for the wrong calls here.
inline fn Plan.check_build(self, build: Build) {
  if build != @build {
    panic("a plan was given another build's encoder or backtrace")
  }
}
