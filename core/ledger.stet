// Keeps the responses of the legs that a pass has finished, and sums them for the next leg.
//
// Each leg has its own length of step, so there are no shared weights. The past is kept in doubling
// blocks instead, and so are the new leg's steps. Where one panel of the kernel covers all the ages
// between two blocks, the earlier adds a polynomial to the later. Otherwise the wider is halved.
//
// A step can be far shorter than the rounding in its time. So an age is always added up from three
// parts: back from the end of an earlier leg, from there to the new leg's start, and on from that.

import ./batch { batch_size }
import ./moments { Moments }
import ./polynomial { Terms, size }
import ./profile { Profile }
import ./summary { hand_down }

// A block or a step can't be halved more often than this, before it's narrower than any step.
const max_halvings = 2200

pub type Ledger {
  // Each leg has one more of these than it has steps.
  responses: List<F64> = [],

  // A block of the first level has up to a batch of one leg's steps. Each of the next joins two.
  levels: List<List<Block>> = [],
}

// It ends `back` before `leg_end`.
type Block { leg_end: F64, back: F64, width: F64, moments: Moments, halves: Halves }

// How a part of the past is divided: into two blocks of a level, or among its steps. A single step
// is a straight line, which may be halved again and again.
type Halves = blocks(Place) | steps(Steps) | line(Line)

data Place { level: Int, first: Int }
data Steps { first: Int, count: Int }
data Line { earlier: F64, later: F64 }

// A part of the past, whose latest time is `age` before the new leg. A block has a `place`.
data Source { age: F64, width: F64, halves: Halves, place: Place? = none }

pub fn Ledger.new() -> Ledger { Ledger {} }

// Adds a leg that ended at this time. It has a response at its start and after each step.
pub fn Ledger.add(edit self, responses: [F64], leg_end: F64, step: F64) {
  (offset, steps) = (@responses.size, responses.size - 1)
  @responses.extend(responses)
  for first in 0..steps by batch_size {
    count = min(steps - first, batch_size)
    @push(Block {
      leg_end,
      back: F64(steps - first - count) * step,
      width: F64(count) * step,
      moments: Moments.of_steps(responses[first..=first + count], F64(count) * step),
      halves: @divided(offset + first, count),
    })
  }
}

fn Ledger.push(edit self, block: Block) {
  var newest = copy block
  for level, edit blocks in @levels {
    blocks.push(newest)
    if blocks.size % 2 == 1 { return }

    earlier = blocks[blocks.size - 2]
    width = earlier.width + newest.width
    newest = Block {
      ..newest,
      width,
      moments: earlier.moments.followed_by(
        newest.moments,
        if width > 0.0 { newest.width / width } else { 0.0 },
      ),
      halves: :blocks(Place { level, first: blocks.size - 2 }),
    }
  }

  @levels.push([newest])
}

// What the past adds at a leg's start and after each of its steps, and how far that may be off.
pub data Sums { values: List<F64>, doubts: List<F64> }

// A leg that's about to begin. It has `steps`, and would have `room` if nothing cut it short.
pub data Outlook { start: F64, step: F64, steps: Size, room: Size }

// The sums don't depend on the leg's `steps`, so a later switch changes no bit of them.
pub fn Ledger.sums_for(self, profile: Profile, leg: Outlook) -> Sums {
  var sums = Sums {
    values: List.filled(leg.steps + 1, 0.0),
    doubts: List.filled(leg.steps + 1, 0.0),
  }

  // A level's last block hasn't been joined to another if it has an odd number.
  var sources = List<Source>()
  for level, blocks in reverse @levels {
    if blocks.size % 2 == 1 {
      sources.push(@source_at(Place { level, first: blocks.size - 1 }, leg.start))
    }
  }

  var count: Size = 1
  while count < leg.room { count *= 2 }
  @spread(profile, leg, -1, 1, sources, Total {}, edit sums)
  @spread(profile, leg, 0, count, sources, Total {}, edit sums)
  sums
}

fn Ledger.source_at(self, place: Place, start: F64) -> Source {
  block = @levels[place.level][place.first]
  Source {
    age: (start - block.leg_end) + block.back,
    width: block.width,
    halves: block.halves,
    place,
  }
}

// What some sources add to a block of the new leg, as a polynomial from -1 to 1.
data Total { powers: Terms = polynomial.zeros, doubt: F64 = 0.0 }

// A block of the new leg, which begins `offset` after its start. A single time has no width.
data Target { offset: F64, width: F64 }

// Fills in the sums of the `count` steps after the first `done`. They get what's in `inherited`,
// and the rest from `sources`.
fn Ledger.spread(
  self,
  profile: Profile,
  leg: Outlook,
  done: Int,
  count: Size,
  sources: [Source],
  inherited: Total,
  edit sums: Sums,
) {
  decreases count

  if done >= leg.steps { return }

  var total = copy inherited, waiting = List<Source>()
  if count <= 1 {
    total.powers = polynomial.filled_by(at => if at == 0 { inherited.powers.sum() } else { 0.0 })
  }

  if done + count > leg.room {
    waiting.extend(sources)
  } else {
    target = if count <= 1 {
      Target { offset: F64(done + 1) * leg.step, width: 0.0 }
    } else {
      Target { offset: F64(done) * leg.step, width: F64(count) * leg.step }
    }

    for source in sources {
      @take_in(profile, leg.start, source, target, max_halvings, edit total, edit waiting)
    }
  }

  if waiting.is_empty() {
    end = min(done + count, leg.steps)
    evaluate(total.powers, count, edit sums.values[done + 1..=end])
    for edit doubt in sums.doubts[done + 1..=end] { doubt = total.doubt }
    return
  }

  if count <= 1 { panic("a single time takes in every source") }
  for half in 0..2 {
    handed = Total { ..total, powers: hand_down(total.powers, half) }
    @spread(profile, leg, done + half * (count / 2), count / 2, waiting, handed, edit sums)
  }
}

simd fn evaluate(powers: Terms, count: Int, edit values: [F64]) {
  spacing = 2.0 / F64(count)
  for at, edit value in values {
    value = polynomial.evaluate(powers, F64(at + 1) * spacing - 1.0)
  }
}

// Adds a source to the target's total, whole or by halves. Any part for which the target is too
// wide is left waiting instead.
fn Ledger.take_in(
  self,
  profile: Profile,
  start: F64,
  source: Source,
  target: Target,
  halvings: Size,
  edit total: Total,
  edit waiting: List<Source>,
) {
  decreases halvings

  youngest = source.age + target.offset
  span = source.width + target.width
  if profile.panel_over(youngest, youngest + span) is some(panel) {
    moments = @moments_of(source)
    part = moments.through(panel, youngest + span / 2.0, target.width / 2.0, source.width / 2.0)
    for at in 0..size { total.powers[at] += part[at] }
    total.doubt += panel.error * moments.magnitude
  } else if target.width == 0.0 and source.halves is :line(line) {
    share = profile.share(youngest, source.width)
    total.powers[0] += (share.mass - share.moment) * line.later + share.moment * line.earlier
    total.doubt += share.error * max(line.earlier.abs(), line.later.abs())
  } else if target.width > 0.0 and source.width <= target.width {
    waiting.push(source)
  } else {
    if halvings == 0 { panic("a float has fewer digits") }
    for half in @halves_of(source, start) {
      // allow(deep-input): blocks double, and a step is never 2^110 times as long as the next.
      @take_in(profile, start, half, target, halvings - 1, edit total, edit waiting)
    }
  }
}

fn Ledger.moments_of(self, source: Source) -> Moments {
  if source.place is some(place) { return @levels[place.level][place.first].moments }

  match source.halves {
    :steps(steps) =>
      Moments.of_steps(@responses[steps.first..=steps.first + steps.count], source.width)
    :line(line) => Moments.of_steps([line.earlier, line.later], source.width)
    :blocks(_) => panic("a block has a place")
  }
}

// The earlier half and the later.
fn Ledger.halves_of(self, source: Source, start: F64) -> [Source; 2] {
  match source.halves {
    :blocks(place) => [
      @source_at(place, start),
      @source_at(Place { ..place, first: place.first + 1 }, start),
    ]
    :steps(steps) => {
      (early, late) = (steps.count - steps.count / 2, steps.count / 2)
      step = source.width / F64(steps.count)
      [
        Source {
          age: source.age + F64(late) * step,
          width: F64(early) * step,
          halves: @divided(steps.first, early),
        },
        Source {
          age: source.age,
          width: F64(late) * step,
          halves: @divided(steps.first + early, late),
        },
      ]
    }

    :line(line) => {
      (width, middle) = (source.width / 2.0, line.earlier / 2.0 + line.later / 2.0)
      [
        Source { age: source.age + width, width, halves: :line(Line { ..line, later: middle }) },
        Source { age: source.age, width, halves: :line(Line { ..line, earlier: middle }) },
      ]
    }
  }
}

fn Ledger.divided(self, first: Int, count: Int) -> Halves {
  if count > 1 { return :steps(Steps { first, count }) }
  :line(Line { earlier: @responses[first], later: @responses[first + 1] })
}
