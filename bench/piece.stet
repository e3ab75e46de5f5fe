// The hardware and the rowing that the benches and demo/hour.stet share.

import flywheel { Settings }
import flywheel/simulator { Effort, gentle, sprint, steady }

pub const settings: Settings = Settings {
  counts_per_turn: 256,
  timer_hertz: 1_000_000,
  timer_bits: 16,
  sample_period: 36us,
}

// Twenty minutes, at the end of which the wheel has stopped.
const piece: List<Effort> = List.filled(5, gentle)
  + List.filled(396, steady)
  + List.filled(60, sprint)
  + [Effort { torque: 0.0, drive: 0s, recovery: 109s }]

pub const hour: List<Effort> = piece + piece + piece
