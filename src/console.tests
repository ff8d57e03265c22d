// The console after reports of (second, text).
fn after_reports(reports: [(Int, Str)]) -> SerialConsole {
  var console = SerialConsole()
  for (second, text) in reports {
    _ = console.hear(Vocabulary { shared: boot.built_in }, text, Moment.from_seconds(second))
  }

  console
}

test "a running board's clock restarts at any output but an echo" {
  expect after_reports([(0, "login:"), (30, ""), (60, "")]).waited == 60s
  expect after_reports([(0, "login:"), (30, "sample 1"), (60, "")]).waited == 30s
  expect after_reports([(0, "login:"), (30, "\r\n"), (60, "")]).waited == 60s
}

test "a boot's clock runs from its first message, even through a boot loop" {
  console =
    after_reports([(0, "login:"), (30, "U-Boot SPL"), (60, "Kernel panic"), (90, "U-Boot SPL")])
  expect console.stage == :firmware and console.waited == 60s
}

test "a gap of over two minutes, or a clock that's set back, breaks the watch" {
  expect after_reports([(0, "Booting Linux"), (120, "")]).waited == 2m

  console = after_reports([(0, "Booting Linux"), (60, ""), (each(181, 59, 4_000_000_000), "")])
  expect console.stage == :unknown and console.waited == 0s
}

test "only the end of the text is kept" {
  expect after_reports([(0, "é".repeat(900)), (1, "!")]).tail == "é".repeat(499) + "!"
}
