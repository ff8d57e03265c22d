// The remedies that are tried in turn if none of them works.
fn climb(
  stage: Stage,
  has_supply: Bool = true,
  failures: Failures = Failures {},
  forbidden: [Remedy] = [],
) -> List<Remedy> {
  var tried = List<Remedy>()
  while next_remedy(stage, has_supply, tried, failures, forbidden) is some(remedy) {
    tried.push(remedy)
  }

  tried
}

test "the ladder suits where the board stopped, and how it's powered" {
  expect climb(each(:firmware, :bootloader, :kernel, :init, :unresponsive))
    == [:prod, :reset, :cut_power, :reinstall]
  expect climb(:crashed) == [:reset, :cut_power, :reinstall]
  expect climb(:bad_image) == [:reset, :reinstall]
  expect climb(:kernel, has_supply: false) == [:prod, :reset, :reinstall]
}

test "a remedy is skipped after three failures in a row at one stage" {
  var failures = Failures {}
  for _ in 0..2 { failures.add(:crashed, :reset) }
  failures.clear(:crashed, :reset)
  for _ in 0..2 { failures.add(:crashed, :reset) }
  expect climb(:crashed, true, failures).has(:reset)

  failures.add(:crashed, :reset)
  expect climb(:crashed, true, failures) == [:cut_power, :reinstall]
  expect climb(:kernel, true, failures).has(:reset)
}

test "a forbidden remedy is skipped" {
  expect climb(:kernel, forbidden: [:reinstall, :reset]) == [:prod, :cut_power]
  expect climb(:bad_image, forbidden: [:reset]) == [:reinstall]
}
