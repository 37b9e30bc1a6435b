pub type Price = Int where 0 <= it <= 150_000  // Dollars

pub data Car {
  name: Text = "",
  plugs_in: Bool,
  price: Price,
  resale: Price,
  upkeep: Int where 0 <= it <= 10_000,  // Dollars a year
  mpg: Int where 50 <= it <= 800,  // Tenths of a mile a gallon, while it runs on fuel
  // These two count only while the car plugs in.
  range: Int where 0 <= it <= 150 = 42,  // Miles, in mild weather
  consumption: Int where 150 <= it <= 900 = 340,  // Tenths of a kWh for 100 miles
}

pub const example_gasoline = Car {
  plugs_in: false,
  price: 31_000,
  resale: 17_000,
  upkeep: 900,
  mpg: 280,
}

pub const example_plug_in = Car {
  plugs_in: true,
  price: 37_500,
  resale: 19_500,
  upkeep: 900,
  mpg: 380,
}
