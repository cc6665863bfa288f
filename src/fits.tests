import ./helpers { ends_at }

fn fits_to(end: Str) -> Fits { Fits(ends_at("0 0 0", end)) }

// Returns how many bits were used for work that needs this many.
fn Fits.bits_used(edit self, needed: Int) -> Int {
  @settle(curve => {
    if curve.length.bits < needed { fail Imprecise {} }
    curve.length.bits
  })
}

type Gaps = List<u8> where it.size <= 4

test "a hard row leaves the others at the bits that they need" (gaps: Gaps) {
  usual = each(128, 256, 512)
  var fits = fits_to("100 0 0")
  for gap in gaps {
    expect fits.bits_used(1024) == 1024
    for _ in 0..=gap { expect fits.bits_used(usual) == usual }
  }
}

test "a run of hard rows slows down fewer rows than it has" (hard: u8) {
  var fits = fits_to("100 0 0"), slowed = 0
  for _ in 0..=hard { expect fits.bits_used(512) == 512 }
  for _ in 0..600 {
    if fits.bits_used(128) > 128 { slowed += 1 }
  }

  expect slowed <= hard
}

test "if every row is hard, the rough curves are seldom tried" {
  var fits = fits_to("100 0 0")
  for _ in 0..513 { _ = fits.bits_used(512) }
  for _ in 513..1024 { expect fits.bits_used(128) == 512 }
}

test "each precision is fitted once, and past the last the ramp is undecided" {
  var fits = fits_to("100 0 0")
  expect fits.bits_used(16_384) == 16_384
  expect fits.bits_used(16_385) fails Refusal.undecided
  expect fits.curves.map(curve => curve.length.bits) == precisions
}

test "no precision is passed over for being outside a rougher fit" (rise: i8, heading: i8) {
  scale = each(-300, 0, 300)
  var fits = fits_to("200e{scale} {rise}e{scale} {heading}")
  for bits in precisions[..3] { expect fits.bits_used(bits) == bits }
}
