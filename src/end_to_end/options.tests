// Command lines that are refused. Those about weeks are in weeks.tests.
import server/scenarios
import ../main { run_on }
import ./shop { refusal, small_shop }

test "--closed takes just what order_days does" with scenarios {
  message = "--closed must be one or more of Mon Tue Wed Thu Fri Sat Sun, "
    + "with spaces between and none twice (see --help)"
  shop = small_shop()
  for days in ["Sunday", "Sun sun", "Sun,Mon", "Sun\tMon", "7", " ", ""] {
    expect shop.run("--closed '{days}'") == refusal(2, message)
  }

  // No row is missing, so there's nothing to fill in.
  usual = shop.run()
  for days in ["Sun", " mon  SUN ", "Mon Tue Wed Thu Fri Sat Sun"] {
    expect shop.run("--closed '{days}'") == usual
  }

  expect run_on(shop.files(), "--help").stdout.contains("--closed DAYS")
}

test "an option that's given twice is refused, even with the same value" with scenarios {
  (option, value, other) = each(
    ("--closed", "Sun", "Mon"),
    ("--gaps", "zero", "unavailable"),
    ("--history-weeks", "52", "9"),
    ("--replay-weeks", "8", "1"),
    ("--suppliers", "a", "b"),
  )
  again = "{option}{each(" ", "=")}{each(value, other)}"
  expect run_on(small_shop().files(), "{option} {value} items sales {again}")
    == refusal(2, "{option} was given twice (see --help)")
}
