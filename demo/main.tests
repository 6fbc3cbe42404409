import system { FakeLog, FakeStdout }

// The hashes of "", "a" and "foobar" are FNV's published test vectors.
test "the demo draws its lanes, and hashes each word" {
  var stdout = FakeStdout.new()
  with Console = edit stdout, Log = FakeLog.new() { main() }
  expect stdout.out.utf8_lossy() == """
    lane 0  Herringbone
    lane 1  ShuttleYarn
    lane 2  FoobarWeft.
    lane 3  TwillWarpA.
    42 of 44 slots filled (95.4%)

    8efa7aaf  "warp"
    e40c292c  "a"
    811c9dc5  ""
    e45b55d0  "herringbone"
    e8cd700b  "weft"
    36e5a266  "shuttle"
    dd92502f  "twill"
    bf9cf968  "foobar"
    597b9e8b  "yarn"

    """
}
