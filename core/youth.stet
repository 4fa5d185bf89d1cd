// Integrates a kernel from age zero up to any age within a step, however young.

import ./problem { Problem }
import ./quadrature { Piece }
import ./singularity
import ./weights

// Enough to find a few jumps in one shell.
const splits_per_shell = 256

// The kernel's integral over a range of ages. The moment is its integral against a ramp that rises
// from 0 at the young end to 1 at the old.
pub data Share { width: F64 = 0.0, mass: F64 = 0.0, moment: F64 = 0.0, error: F64 = 0.0 }

// Joins a range to the next older one.
pub fn Share.followed_by(self, older: Share) -> Share {
  if older.width == 0.0 { return self }

  width = @width + older.width
  Share {
    width,
    mass: @mass + older.mass,
    moment: @width / width * (@moment + older.mass) + older.width / width * older.moment,
    error: @error + older.error,
  }
}

// Below the youngest shell, the kernel's integral is `tail.mass` times (age / tail.width)^power.
// `totals` reach from age zero to the old end of each shell, from the youngest on.
pub type Youth { tail: Share, power: F64, totals: List<Share> }

// `magnitude` is the integral of the kernel's absolute value up to `until`.
pub fn Youth.new(
  kernel: fn(F64) -> F64,
  until: F64,
  step: F64,
  magnitude: F64,
  accuracy: F64,
) -> Youth fails Problem {
  claim succeeds or fails :too_singular | :kernel_not_finite(_)

  descent =
    singularity.descend(kernel, step, weights.without_growth(kernel, until, magnitude), accuracy)

  // Any shell may be all that a brief pulse sees of the kernel, so each is as accurate as it can
  // be.
  var shells = List<Piece>()
  for shell in reverse descent.shells {
    var splits = splits_per_shell
    shells.push(
      {
        closer = quadrature.measure_closely(kernel, shell.low, shell.high)
        quadrature.refine(kernel, closer, accuracy * closer.magnitude, edit splits, :sixteen_points)
      } catch _ {
        shell
      }
    )
  }

  (youngest, has_died_away) = (shells[0], descent.tail_factor == 0.0)
  power = if has_died_away { 1.0 } else { (1.0 / descent.tail_factor).log1p() / 2.0.ln() }
  mass = descent.tail_factor * youngest.mass
  tail = Share {
    width: youngest.low,
    mass,
    moment: mass * power / (power + 1.0),
    error: if has_died_away { youngest.magnitude } else { 0.0 },
  }

  var total = tail, totals = List<Share>()
  for shell in shells {
    total = total.followed_by(Share {
      width: shell.low,
      mass: shell.mass,
      moment: shell.moment,
      error: shell.error,
    })

    totals.push(total)
  }

  Youth { tail, power, totals }
}

// The kernel, or the power that stands for it where its formula may have broken down.
pub fn Youth.kernel_at(self, kernel: fn(F64) -> F64, age: F64) -> F64 {
  if age >= @tail.width { return kernel(age) }
  @tail.mass * @power * (age / @tail.width).pow(@power) / age
}

// The share of all the shells below this age, or of as much of the tail as that reaches.
pub fn Youth.share_up_to(self, age: F64) -> Share {
  count = @totals.partition_point(total => total.width <= age)
  if count > 0 { return @totals[count - 1] }
  if age >= @tail.width { return @tail }

  part = (age / @tail.width).pow(@power)
  Share {
    width: age,
    mass: part * @tail.mass,
    moment: part * @tail.moment,
    error: part * @tail.error,
  }
}
