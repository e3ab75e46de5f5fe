// The figures that a rower trains by, and what has to be known to work them out.

must only panic explicitly

pub type DragFactor = F64
  where it > 0.0 and it.is_finite(), "a drag factor has to be positive and finite"

pub data Setup {
  inertia: F64,  // in kg m^2

  // This is in force until a recovery has measured one.
  drag_factor: DragFactor = 130.0,

  split_length: F64 = 500.0,  // in metres
}
  where inertia > 0.0 and inertia.is_finite(), "the inertia has to be positive and finite",
    split_length >= 100.0 and split_length.is_finite(), "a split has to be finite, from 100 m up"

pub type Total = Int where it >= 0

// A distance, and the rowing time that it took.
pub data Rowed { metres: F64 = 0.0, time: Duration = 0s }

// The seconds for 500 m, or none if there are no metres or no time.
pub fn Rowed.pace(self) -> F64? { 500.0 / (try @metres_per_second()) }

pub fn Rowed.watts(self) -> F64? { 2.8 * (try @metres_per_second()).powi(3) }

fn Rowed.metres_per_second(self) -> F64? {
  if @metres > 0.0 and @time > 0s { @metres / @time.float_seconds() } else { none }
}

internal fn Rowed.since(self, earlier: Rowed) -> Rowed {
  Rowed { metres: @metres - earlier.metres, time: @time - earlier.time }
}

// One stroke, from its catch to its end.
pub data Summary {
  number: Int,  // from 1, as the driver counts them
  rowed: Rowed,
  recovery: Duration,  // from its peak to its end
  illegal_steps: Int,

  // The factor that's in force from now on, and whether this stroke's recovery measured it.
  drag_factor: DragFactor,
  is_measured: Bool,
}

pub data Split {
  number: Int,  // from 1
  rowed: Rowed,
}

pub fn metres_per_radian(drag_factor: DragFactor) -> F64 {
  claim 0.0 <= result and result.is_finite()

  // The prover can't follow a cube root, so this is checked on every call.
  root = (drag_factor / 2_800_000.0).cbrt()
  if root >= 0.0 and root.is_finite() { root } else { panic("a cube root keeps its sign") }
}
