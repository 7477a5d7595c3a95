// Makes a sound that has the same spectrum as another, but is unrelated to it. It's a delay and
// three all-pass filters, which together hold a sound for about 12 ms at 48 kHz.

// The lengths are primes, so that their echoes don't line up.
pub type Decorrelator {
  delay: AllPass<127> = AllPass(),
  short: AllPass<89> = AllPass(),
  medium: AllPass<149> = AllPass(),
  long: AllPass<233> = AllPass(),
}

pub fn Decorrelator.new() -> Decorrelator { Decorrelator {} }

pub simd fn Decorrelator.apply(edit self, edit samples: [F32]) {
  @delay.apply(edit samples, 0.0)
  @short.apply(edit samples, 0.5)
  @medium.apply(edit samples, -0.5)
  @long.apply(edit samples, 0.5)
}

// Schroeder's all-pass filter, with a ring of its last n values.
type AllPass<n> { ring: [F32; n], next: Int } where 0 <= next < n

fn AllPass.new<n>() -> AllPass<n> {
  require n > 0

  AllPass { ring: [0.0; n], next: 0 }
}

inline fn AllPass.apply<n>(edit self, edit samples: [F32], feedback: F32) {
  var done: Size = 0
  while done < samples.size {
    count = min(n - @next, samples.size - done)
    filter(edit samples[done..done + count], edit @ring[@next..@next + count], feedback)
    done += count
    @next = if @next + count == n { 0 } else { @next + count }
  }
}

inline fn filter(edit samples: [F32], edit delayed: [F32], feedback: F32) {
  require samples.size == delayed.size

  for i in 0..samples.size {
    fed = samples[i] + feedback * delayed[i]
    samples[i] = delayed[i] - feedback * fed

    // A dying echo is ended before it's subnormal, which is slow on some processors.
    delayed[i] = if fed.abs() < 1e-20 { 0.0 } else { fed }
  }
}
