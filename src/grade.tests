fn falling(fall: Elevation, length: Length) -> Profile {
  Profile { upstream_invert: fall, downstream_invert: 0, length }
}

test "a slope is in parts per thousand" {
  expect falling(250, 50_000).slope() == 5
  expect falling(100, 30_000).slope() == 3.3333
  expect falling(-100, 30_000).slope() == -3.3333
  expect falling(0, 30_000).slope() == 0
}

test "a millimetre shows in the longest pipe" {
  expect falling(1, 10_000_000).slope() == 0.0001
  expect falling(-1, 10_000_000).flag(5) == :reverse
}

test "a pipe at exactly the minimum grade isn't flagged" {
  expect falling(250, 50_000).flag(5) == :ok
  expect falling(250, 50_001).flag(5) == :flat
}

test "a level pipe is flat and not reverse" {
  expect falling(0, 50_000).flag(5) == :flat
  expect falling(0, 50_000).flag(0) == :ok
}

test "a shortfall is rounded up to a whole millimetre, and is 0 for a pipe that's ok" {
  expect falling(300, 100_000).shortfall(5) == 200
  expect falling(250, 50_001).shortfall(5) == 1
  expect falling(250, 50_000).shortfall(5) == 0 and falling(900, 50_000).shortfall(5) == 0
  expect falling(0, 1).shortfall(0.0001) == 1
}

test "a reverse pipe falls short even if no grade is asked for" {
  expect falling(-20, 50_000).shortfall(0) == 20
  expect falling(-20, 50_001).shortfall(6) == 321
}
