// An error that a pass may share with the one that it's compared with, and that lasts. It comes
// from an overshoot (overshoot.stet), a cycle that was misread (cycles.stet), or a kernel that the
// steps don't follow (peaks.stet and sway.stet).

// From this step on, the values may be off by about `size`. If the step threw y past a state where
// the response is zero, then even a later step with no solution may be its fault.
pub data Slip { step: Int, size: F64, is_thrown: Bool = false }

pub spec fn begin_with(found: [Slip], earlier: [Slip]) -> Bool {
  earlier.size <= found.size and every at, one in earlier { identical(found[at], one) }
}
