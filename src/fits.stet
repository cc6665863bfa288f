// One ramp's curve at several precisions, so that each part of a table only pays for the bits that
// it needs.
//
// A fit is a set of bounds, and a finer one only rules out more of the shapes that the curve may
// be. So what has been settled stays true of the finest fit, whichever fit settled it and however
// many come later. The claims on Fits say so once, and other code only speaks of `finest()`.
//
// To have a new fact carried along like that, say it of every shape that the curve `may_be`, and
// put what it says of one shape in an opaque spec function, as `refusal.keeps_rules` does.
import ./clothoid { Clothoid, Diverged }
import ./ends { Ends }
import ./interval { Bits, Imprecise }
import ./refusal { Refusal }

// An ordinary ramp needs only the first of these. The last is some 4,900 digits, which is enough
// for the hardest inputs that are known within `fraction.max_digits`. Those are in test/run.sh.
const precisions: List<Bits> = [128, 256, 512, 1024, 2048, 4096, 8192, 16_384]

pub type Fits {
  pub readonly curves: List<Clothoid>,  // The roughest is first.
  latest: Size = 0,                     // This is the index of the curve that gave the last answer,
  streak: Size = 0,                     // and this is how many it has given in a row.
} where latest < curves.size
  claim every i in 0..@curves.size {
    every j in 0..i + 1 { @curves[i].narrows(@curves[j]) }
  }
  claim every method { @finest().narrows((old self).finest()) }

// The ends mustn't coincide.
pub fn Fits.new(ramp_ends: Ends) -> Fits {
  claim if succeeds { result.finest().facts.ends == ramp_ends }
  claim if fails Refusal(refused) { refused is :diverged | :undecided }

  Fits { curves: [next_fit(ramp_ends, [])] }
}

// The curve that gave the last answer.
pub spec fn Fits.used(self) -> Clothoid { @curves[@latest] }

pub fn Fits.finest(self) -> read Clothoid { @curves[@curves.size - 1] }

fn next_fit(ramp_ends: Ends, rougher: [Clothoid]) -> Clothoid {
  claim if succeeds { result.facts.ends == ramp_ends }
  claim if succeeds {
    every rough in rougher { result.narrows(rough) }
  }

  claim if fails Refusal(refused) { refused is :diverged | :undecided }

  for bits in precisions {
    if rougher.any(rough => rough.length.bits >= bits) { continue }

    curve = clothoid.fit(ramp_ends, bits) catch e {
      if e is Diverged(_) { fail Refusal.diverged }
      continue
    }

    if rougher.all(rough => curve.is_within(rough)) { return curve }
  }

  fail Refusal.undecided
}

fn Fits.refine(edit self) {
  claim if succeeds { @curves == old @curves + [@finest()] }
  claim if fails { @curves == old @curves }
  claim if fails Refusal(refused) { refused is :diverged | :undecided }

  @curves.push(next_fit(@finest().facts.ends, @curves))
}

// Returns the answer from the first curve that's precise enough, and fits finer ones if it has to.
//
// A hard row mustn't slow down the next, so the search begins with the roughest curve. But that's
// wasted if every row is hard, so it's only done after 1, 2, 4, 8... answers from the same curve.
pub fn Fits.settle<T: Owned>(
  edit self,
  work: pure fn(Clothoid) -> T fails Imprecise | Refusal,
) -> T {
  claim if succeeds { @finest().narrows(@used()) }
  claim if succeeds { work(@used()) returns answer and identical(answer, result) }
  claim if fails Refusal(refused) {
    refused is :diverged | :undecided or any curve in @curves {
      @finest().narrows(curve) and work(curve) fails Refusal(refused)
    }
  }

  var at = if @streak.is_power_of_two() { 0 } else { @latest }
  loop {
    invariant at <= @curves.size and @finest().narrows((old self).finest())

    if at == @curves.size { @refine() }

    answer = work(@curves[at]) catch Imprecise(_) {
      at += 1
      continue
    }

    @streak = if at == @latest { @streak + 1 } else { 1 }
    @latest = at
    return answer
  }
}
