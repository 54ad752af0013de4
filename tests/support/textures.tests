// Backdrops for tests, as the level of each sample.

import ./photos { noise }

// A fine cloth that repeats every 12 pixels across and 8 down.
pub fn canvas_weave(x: Int, y: Int) -> Int {
  (a, b) = (x % 12, y % 8)
  26_000 + 80 * ((37 * a + 59 * b + 11 * a * b) % 101)
}

// A canvas that gets lighter to the right and downward.
pub fn canvas(x: Int, y: Int) -> Int { canvas_weave(x, y) + 20 * x + 30 * y }

// A coarse cloth that repeats every 5 pixels across and 7 down.
pub fn burlap(x: Int, y: Int, channel: Int) -> Int { noise(x % 5, y % 7, channel) }

// Burlap under light that falls off in another direction for each channel.
pub fn lit_burlap(x: Int, y: Int, channel: Int) -> Int {
  20_000 + burlap(x, y, channel) / 16 + (300 - 200 * channel) * x + 150 * y
}

// Film grain, from 0 to 2,000.
pub fn grain(x: Int, y: Int) -> Int { (x + 1000 * y + 12_345).pow(3) % 1_000_003 % 2001 }

expect (grain(0, 0), grain(1, 0)) == (1386, 9)
