// Ranges from which tests in several files draw their inputs.

import /src/bands

pub type Hertz = Int where 20 <= it <= 20_000
pub type Degrees = Int where -180 <= it <= 180
pub type Percent = Int where 0 <= it <= 100

// A band that has another below it, and so has an edge to test at.
pub type UpperBand = Int where 1 <= it < bands.band_count

// These include every allowance that places a source coarsely.
pub type SmallAllowance = Int where 512 <= it <= 1_100

// README.md's promises for a tone in wash hold at these.
pub type AmpleAllowance = Int where 2_048 <= it <= 16_384

// A recording or a buffer of up to three frames.
pub type Length = Int where 0 <= it <= 2_500

// Up to a little over two frames, so that a loop's ends can fall anywhere in a frame.
pub type Extra = Int where 0 <= it <= 2_100
