// How a drive divides into electric miles and fuel miles.

// Distances are counted in hundredths of a mile. A whole percentage of a whole number of miles is
// then a whole number too, so no day's distance is ever rounded.
pub const per_mile = 100

pub type Distance = Int where it >= 0
pub type Percent = Int where 0 <= it <= 100

pub data Split { electric: Distance = 0, fuel: Distance = 0 }

pub fn Split.total(self) -> Distance { @electric + @fuel }

pub spec fn Split.is_whole(self) -> Bool { @electric % per_mile == 0 and @fuel % per_mile == 0 }

pub fn Split.plus(self, other: Split) -> Split {
  Split { electric: @electric + other.electric, fuel: @fuel + other.fuel }
}

pub fn Split.times(self, count: Int) -> Split {
  require count >= 0

  Split { electric: @electric * count, fuel: @fuel * count }
}

// A stretch is the driving between one charge and the next.
pub fn split_stretch(distance: Distance, range: Distance) -> Split {
  claim result.electric <= range
  claim result.electric + result.fuel == distance

  // No fuel is burned until the battery is empty.
  claim result.fuel == 0 or result.electric == range

  electric = min(distance, range)
  Split { electric, fuel: distance - electric }
}

// Splits a drive whose charges are evenly spaced, if it takes any. Where the distance doesn't
// divide evenly, some stretches are a hundredth of a mile longer than the rest.
pub fn split_drive(distance: Distance, charges: Int, range: Distance) -> Split {
  require charges >= 0
  claim result.electric == min(distance, charges * range)
  claim result.electric + result.fuel == distance

  if charges == 0 { return Split { fuel: distance } }
  (length, longer_count) = (distance / charges, distance % charges)
  shorter = split_stretch(length, range).times(charges - longer_count)
  longer = split_stretch(length + 1, range).times(longer_count)
  shorter.plus(longer)
}
