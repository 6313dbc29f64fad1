import system { FakeLog, FakeStdout }

test "the demo prints its links" {
  var stdout = FakeStdout.new()
  code = with Console = edit stdout, Log = FakeLog.new() { main() }
  expect code == 0
  expect stdout.out.utf8_lossy().lines() == [
    "https://api.example.com/v2/repos/ann/tea%2Fcake/issues"
      + "?labels=bug,good%20first%20issue&author%5Bid%5D=7&milestone=",
    "refused: a path segment can't be . or have .. as a whole part",
    "from https://example.com/handbook/setup/linux.html:",
    "  #first%20steps",
    "  macos.html",
    "  ../recipes/",
    "  /search?q=cr%C3%A8me%20br%C3%BBl%C3%A9e",
    "  //cdn.example.com/logo.svg",
  ]
}
