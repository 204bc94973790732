import system { FakeEnv, FakeLog, FakeStdout }

// Returns the exit code, and what was printed.
fn run(arguments: List<Text>) -> (Int, Text) {
  var stdout = FakeStdout.new()
  code = with Console = edit stdout, Log = FakeLog.new(), Env = FakeEnv { arguments } { main() }
  (Int(code), stdout.out.utf8_lossy())
}

// These are written out so that a change to the format, which would strand the codes that
// customers already have, doesn't go unnoticed.
test "each customer gets a code" {
  expect run([]).1.lines() == [
    "Sorry, Ann. Please call us, and quote 5PCK.",
    "Sorry, Bo. Please call us, and quote 4G4Z-0F3X.",
    "Sorry, Cy. Please call us, and quote 8C62.",
    "Sorry, Di. Please call us, and quote 9T0Q-2M.",
  ]
}

test "the desk sees the recursion" {
  expect run(["4g4z", "0f3x"]).1.lines() == [
    "in refuse",
    "  from price at price.src:25",
    "  from unpack at price.src:33",
    "  from price at price.src:21",
    "  (the 2 lines above, 40 times in all)",
    "  from checkout at checkout.src:14",
    "  from main at main.src:8",
  ]
}

test "the desk sees the plug-in, and nothing of the failures that came before" {
  expect run(["9T0Q-2M"]).1.lines() == [
    "in refuse",
    "  from voucher at voucher.src:7",
    "  from pay at pay.src:40",
    "  from checkout at checkout.src:15",
    "  from main at main.src:8",
  ]
}

test "a misheard code is refused" { expect run(["9T0Q-2G"]) == (1, "") }
