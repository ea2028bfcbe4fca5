import system { FakeLog, FakeStdout }

test "the first draft is rejected, and the seller can't charge before the buyer accepts" {
  var stdout = FakeStdout.new()
  code = with Console = edit stdout, Log = FakeLog.new() { main() }
  expect code == 0

  printed = stdout.out.utf8_lossy()
  expect printed.starts_with("Rejected: bank can't tell which branch buyer chose at [1, 1]")
  expect printed.contains("\nbank\n0: receive charge from seller -> 1\n")
  expect printed.contains("Refused: seller can't send charge to bank: expected to receive counter")
  expect printed.ends_with("The seller has finished: true\n")
}
