// More of the drawn cases than the gate has time for. Build it with `stet build`, and run it.

import /test/random_dead_ends { draw_along_a_timeline, draw_each_kind }

fn main() {
  for seed in 5..20 { draw_each_kind(seed) }
  for seed in 11..15 { draw_along_a_timeline(seed) }
}
