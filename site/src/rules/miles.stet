// How a drive divides into electric miles and fuel miles.

// Distances are counted in hundredths of a mile. A whole percentage of a whole number of miles is
// then a whole number too, so no day's distance is ever rounded.
pub const per_mile = 100

pub type Distance = Int where it >= 0
pub type Percent = Int where 0 <= it <= 100

pub data Split { electric: Distance = 0, fuel: Distance = 0 }

pub fn Split.total(self) -> Distance { @electric + @fuel }

pub spec fn Split.is_whole(self) -> Bool { @electric % per_mile == 0 and @fuel % per_mile == 0 }

pub fn Split.plus(self, other: Split) -> Split {
  Split { electric: @electric + other.electric, fuel: @fuel + other.fuel }
}

pub fn Split.times(self, count: Int) -> Split {
  require count >= 0

  Split { electric: @electric * count, fuel: @fuel * count }
}

// The rule for a day's electric miles: each charge that's taken gives the range again. The bars get
// it through `split_drive`. The choice of charges and the bill call it directly, and it's inline,
// since the solver runs them thousands of times for each step of a slider.
pub inline fn on_battery(distance: Distance, charges: Int, range: Distance) -> Distance {
  require charges >= 0

  min(distance, charges * range)
}

pub fn split_drive(distance: Distance, charges: Int, range: Distance) -> Split {
  require charges >= 0
  claim result.electric == min(distance, charges * range)
  claim result.electric + result.fuel == distance

  electric = on_battery(distance, charges, range)
  Split { electric, fuel: distance - electric }
}

// A stretch is the driving between one charge and the next. The page never works one out. This is
// here to state the range rule, which the lemma below carries over to a whole drive.
fn split_stretch(distance: Distance, range: Distance) -> Split {
  claim result.electric <= range
  claim result.electric + result.fuel == distance

  // No fuel is burned until the battery is empty.
  claim result.fuel == 0 or result.electric == range

  split_drive(distance, 1, range)
}

// The charges are evenly spaced. Where the distance doesn't divide evenly, some stretches are a
// hundredth of a mile longer than the rest.
pub proof fn a_drive_adds_up_its_stretches(distance: Distance, charges: Int, range: Distance) {
  require charges > 0 and charges * range <= Int.max_value()
  claim split_drive(distance, charges, range) returns _

  spec longer_count = distance % charges
  spec shorter = split_stretch(distance / charges, range)
  spec longer = split_stretch(distance.ceil_div(charges), range)
  spec whole = split_drive(distance, charges, range)
  claim whole.electric
    == shorter.electric * (charges - longer_count) + longer.electric * longer_count
  claim whole.fuel == shorter.fuel * (charges - longer_count) + longer.fuel * longer_count
}
