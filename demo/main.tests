import system { FakeStdout }

test "the sample note has a mention of each kind" {
  var stdout = FakeStdout.new()
  with Console = edit stdout { annotate(sample) }
  expect stdout.out.utf8_lossy().lines() == [
    "fuel pump gaskit",
    `  is FP-114 Fuel pump gasket, 85%, "gasket" is misspelled`,
    "belt tensioner, timing.",
    "  is TB-315 Timing belt tensioner, 95%, out of order",
    "Brake pads",
    "  is BP-401 brake pads, 100%",
    "  not BP-402, going by the context",
    "the pump",
    "  is FP-100 the pump, 100%",
    "  or WP-200 the pump, 100%",
    "Stainless clamp",
    `  is HC-550 Stainless hose clamp, 66%, "hose" is missing`,
    "front ceramic brake pads.",
    "  is BP-401 Front ceramic brake pads, 100%",
    "oil filter",
    "  is OF-600 Oil filter, 100%",
    `  or "filter wrench." is FW-710 Filter wrench, 100%`,
    "timingbelt.",
    "  is TB-310 Timing belt, 95%, words are joined or split",
  ]
}
