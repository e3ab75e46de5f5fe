// Knows how often the lines should be sampled, and counts the lapses in that.

must only panic explicitly

import ./settings { Settings }
import ./timer { Ticks, ticks_in }

// That's 25 kHz, which is a little slower than the default simulator's sampling.
const assumed_period = 40us

pub type Sampling {
  // How late a sample may see an edge.
  pub readonly period: Duration,

  // Any longer gap between two samples is a lapse.
  pub readonly longest_gap: Ticks,
  pub readonly lapses: Int = 0,
}

// If the settings give no period, one is assumed for the edges, but no gap is a lapse.
pub fn Sampling.new(settings: Settings) -> Sampling {
  period = settings.sample_period
    else return Sampling { period: assumed_period, longest_gap: Int.max_value() }
  Sampling { period, longest_gap: ticks_in(period * 2, settings.timer_hertz) }
}

pub inline fn Sampling.is_lapse(self, gap: u64) -> Bool { gap > u64(@longest_gap) }

// Takes the gap before a sample, and returns whether it's a lapse.
pub inline fn Sampling.push(edit self, gap: u64) -> Bool {
  if not @is_lapse(gap) { return false }
  @lapses += 1
  true
}
