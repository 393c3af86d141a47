import ./support/dates { day, ended }

test "your own tie can be lengthened, or dated up to three months back" {
  today = day("2027-03-01")
  expect is_harmless(:current, ended("2026-12-01"), today)
  expect not is_harmless(:current, ended("2026-11-30"), today)
  expect is_harmless(ended("2025-06-01"), each(:current, ended("2025-06-02")), today)
  expect not is_harmless(ended("2025-06-01"), each(:mistaken, ended("2025-05-31")), today)
}
