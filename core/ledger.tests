import random
import ./profile { Needs }

type Kernel = flat | power | window | kink | swing

fn Kernel.at(self, age: F64) -> F64 {
  match self {
    :flat => 1.0
    :power => age.pow(-0.7)
    :window => if age < 0.37 { 2.0 } else { 0.5 }
    :kink => 0.1 + (age - 0.6).abs()
    :swing => 1.5 + (40.0 * age).cos()
  }
}

fn profile_of(kernel: Kernel) -> Profile {
  needs = Needs {
    until: 8.0,
    step: 0.01,
    least_step: 1e-16,
    unseen_steps: 0,
    magnitude: 4.0,
    accuracy: 1e-10,
  }

  Profile.new(age => kernel.at(age), needs)
}

// A leg lasts for anything from 1 down to 1e-12, and has from 1 to 100 steps.
data Draw { briefness: u8, count: u8 }

fn Draw.length(self) -> F64 { 0.1.pow(F64(@briefness % 25) / 2.0) }
fn Draw.steps(self) -> Size { Size(@count % 100 + 1) }

data Past { end: F64, step: F64, responses: List<F64> }

// Every step gets a pulse of about the same size, so none could be left out or counted twice.
test "every step of every earlier leg is in each sum exactly once" (
  kernel: Kernel,
  draws: List<Draw>,
  next: Draw,
  seed: u8,
) {
  profile = profile_of(kernel)
  var ledger = Ledger.new(), legs = List<Past>(), time = 0.0, rng = random.new(seed)
  for draw in draws.first_items(7) {
    time += draw.length()
    step = draw.length() / F64(draw.steps())
    responses = List.filled_by(draw.steps() + 1, _ => (1.0 + rng.float()) / step)
    ledger.add(responses, time, step)
    legs.push(Past { end: time, step, responses })
  }

  step = next.length() / F64(next.steps())
  sums =
    ledger.sums_for(profile, Outlook { start: time, step, steps: next.steps(), room: next.steps() })
  for at in 0..=next.steps() by 7 {
    var plain = 0.0
    for leg in legs {
      latest_first = leg.responses.reversed()
      for back in 0..latest_first.size - 1 {
        share = profile.share((time - leg.end) + F64(back) * leg.step + F64(at) * step, leg.step)
        plain += (share.mass - share.moment) * latest_first[back]
          + share.moment * latest_first[back + 1]
      }
    }

    expect sums.values[at].is_near(plain, 1e-9 * plain)
    expect sums.doubts[at] <= 1e-8 * plain
  }
}

test "a steady response adds up to the kernel's integral" {
  var ledger = Ledger.new()
  for leg in 1..=50 { ledger.add(List.filled(1001, 1.0), F64(leg) / 10.0, 1e-4) }

  sums =
    ledger.sums_for(profile_of(:power), Outlook { start: 5.0, step: 1e-3, steps: 3000, room: 3000 })
  for at, sum in sums.values {
    since = F64(at) * 1e-3
    expect sum.is_near(((5.0 + since).pow(0.3) - since.pow(0.3)) / 0.3, 1e-12)
  }
}

test "cutting a leg short changes no bit of its sums" (kernel: Kernel, short: Draw) {
  var ledger = Ledger.new()
  ledger.add(List.filled_by(70, at => F64(at).sin()), 1.0, 1.0 / 69.0)

  (profile, whole) = (profile_of(kernel), Outlook { start: 1.0, step: 0.01, steps: 150, room: 150 })
  expect ledger.sums_for(profile, Outlook { ..whole, steps: short.steps() }).values
    == ledger.sums_for(profile, whole).values[..=short.steps()]
}
