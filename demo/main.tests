import system { FakeLog, FakeStdout }

test "the demo settles Ann's and Bob's suggestions, and leaves Cy's" {
  var stdout = FakeStdout.new()
  code = with Console = edit stdout, Log = FakeLog.new() { main() }
  expect code == 0
  expect stdout.out.utf8_lossy().lines() == [
    "0. ann changes 'quick' to 'sly'",
    `1. bob adds 'often {--loudly --}'`,
    "2. someone removes 'loudly ', if you accept 1",
    "3. cy removes 'lazy '",
    "4. ann says of 3: Is it, though?",
    `marked:   The sly fox jumps over the {--lazy --}{>>@cy<<}{>>@ann: Is it, though?<<}dog.`,
    "original: The quick fox jumps over the lazy dog.",
    "revised:  The sly fox jumps over the dog.",
    "'dog' moves from byte 34 to byte 27",
  ]
}
