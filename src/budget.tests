// Whether a job of one minute fits.
fn fits_after(offer: Duration, spent: Duration, is_first_command: Bool) -> Bool {
  began = Clock.monotonic()
  Budget { offer, began, is_first_command }.fits(1m, began + spent)
}

test "a job fits until the instant that less than its limit is left" {
  expect fits_after(90s, 30s, each(false, true))
  expect not fits_after(90s, 30s + 1us, each(false, true))
}

test "a second of starting up isn't counted against the first job" {
  expect fits_after(1m, 1s, true)
  expect not fits_after(1m, 1s + 1us, true)
  expect not fits_after(1m, 1us, false)
  expect not fits_after(1m - 1us, 0s, true)
}
