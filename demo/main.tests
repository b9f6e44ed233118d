import system { FakeLog, FakeStdout }

test "the addresses are indexed in two batches" {
  var stdout = FakeStdout.new()
  code = with Console = edit stdout, Log = FakeLog.new() { main() }
  expect code == 0
  expect stdout.out.utf8_lossy() == """
    A batch of 7 words, in 84 bytes:
      12: [0]
      Mill: [0, 1]
      Lane: [0, 1, 2]
      Ashby: [0, 1, 2]
      14: [1]
      3: [2]
      Church: [2]
    A batch of 7 words, in 84 bytes:
      12: [3]
      Church: [3]
      Road: [3, 4, 5]
      Barton: [3, 4, 5]
      7: [4]
      Mill: [4, 5]
      9: [5]

    """
}
