test "the battery goes first, and fuel does the rest" {
  expect split_stretch(3000, 4200) == Split { electric: 3000, fuel: 0 }
  expect split_stretch(4200, 4200) == Split { electric: 4200, fuel: 0 }
  expect split_stretch(4201, 4200) == Split { electric: 4200, fuel: 1 }
  expect split_stretch(3000, 0) == Split { electric: 0, fuel: 3000 }
}

test "each charge gives the range again" {
  expect split_drive(10_000, 3, 2000) == Split { electric: 6000, fuel: 4000 }
}

test "no distance is lost when the stretches are uneven" {
  expect split_drive(10_000, 3, 3333) == Split { electric: 9999, fuel: 1 }
}
