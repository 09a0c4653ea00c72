// How the package's failures are shown to a user.

import optiongrid { BadFrame, BadPeriod, OutOfOrder, TooLarge }

test "a quote that's out of order is shown with its position" {
  expect "{OutOfOrder { position: 2 }}"
    == "quote 2 doesn't come after the one before it, by expiry, strike and then right"
}

test "a frame that's too large is shown with its size and the limit" {
  expect "{TooLarge { size: 6, limit: -1 }}" == "the frame would take 6 bytes, but the limit is -1"
}

test "a bad period is shown with the least that's allowed" {
  expect "{BadPeriod { period: 0 }}" == "the period has to be at least 1, but is 0"
}

test "a frame that needs a key frame first says so" {
  expect "{BadFrame.needs_key_frame}" == "decoding has to start at a key frame"
}
