// A pipe's slope, whether it's flagged for repair, and how far it falls short.
must not panic

import json { Json }

// The bounds are far beyond any real sewer, and keep the arithmetic exact.
pub type Elevation = Int where -10_000_000 <= it <= 10_000_000  // millimetres above the datum
pub type Length = Int where 1 <= it <= 10_000_000               // millimetres
pub type Diameter = Int where 1 <= it <= 100_000                // millimetres

// Parts per thousand, and positive for a pipe that falls. With four places, a fall of a millimetre
// still shows in the longest pipe, so a longer Length would need more of them.
pub type Slope = Decimal(4)
pub type Minimum = Slope where 0 <= it <= 1000

// A slope of 1 in 1 is a thousand parts per thousand, and each of those has 10,000 units.
pub const units_per_whole = 10_000_000

pub data Profile { upstream_invert: Elevation, downstream_invert: Elevation, length: Length }

pub type Flag = ok | flat | reverse
pub Flag is Json

pub fn Profile.slope(self) -> Slope {
  // It's the fall over the length, cut off toward zero at the fourth place.
  spec exact = (@upstream_invert - @downstream_invert).abs() * 1000 * 10_000
  claim result.units.abs() * @length <= exact < (result.units.abs() + 1) * @length

  // Rounding never makes a pipe look level, or as if it ran the other way.
  claim (result > 0) == (@upstream_invert > @downstream_invert)
  claim (result < 0) == (@upstream_invert < @downstream_invert)

  Slope.units((@upstream_invert - @downstream_invert) * units_per_whole / @length)
}

pub fn Profile.flag(self, minimum: Minimum) -> Flag {
  claim (result == :reverse) == (@downstream_invert > @upstream_invert)

  // This compares the exact slope, so rounding can't pass a flat pipe or flag a sound one.
  spec fall = @upstream_invert - @downstream_invert
  claim (result == :flat) == (0 <= fall and fall * 1000 * 10_000 < minimum.units * @length)

  // A pipe in which water would stand is never passed, if any grade at all is asked for.
  claim if result == :ok and minimum > 0 { @upstream_invert > @downstream_invert }

  slope = @slope()
  if slope < 0 { :reverse } else if slope < minimum { :flat } else { :ok }
}

// The fewest whole millimetres of extra fall that would make the pipe ok.
pub fn Profile.shortfall(self, minimum: Minimum) -> Int {
  spec fall = @upstream_invert - @downstream_invert
  spec least = minimum.units * @length
  claim result >= 0 and (fall + result) * 1000 * 10_000 >= least
  claim result == 0 or (fall + result - 1) * 1000 * 10_000 < least

  // A pipe that's relaid with that much more fall is never flagged again, and less wouldn't do.
  claim every relaid: Profile {
    spec gained = relaid.upstream_invert - relaid.downstream_invert - fall
    if relaid.length == @length and gained >= 0 {
      (relaid.flag(minimum) == :ok) == (gained >= result)
    }
  }

  needed = (minimum.units * @length).ceil_div(units_per_whole)
  max(needed - (@upstream_invert - @downstream_invert), 0)
}
