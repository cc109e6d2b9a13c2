fn falling(fall: Elevation, length: Length) -> Profile {
  Profile { upstream_invert: fall, downstream_invert: 0, length }
}

test "a slope is in parts per thousand" {
  expect falling(250, 50_000).slope() == 5
  expect falling(100, 30_000).slope() == 3.3333
  expect falling(-100, 30_000).slope() == -3.3333
  expect falling(0, 30_000).slope() == 0
}

test "a millimetre shows in the longest pipe" {
  expect falling(1, 10_000_000).slope() == 0.0001
  expect falling(-1, 10_000_000).flag(5) == :reverse
}

test "a pipe at exactly the minimum grade isn't flagged" {
  expect falling(250, 50_000).flag(5) == :ok
  expect falling(250, 50_001).flag(5) == :flat
}

test "a level pipe is flat and not reverse" {
  expect falling(0, 50_000).flag(5) == :flat
  expect falling(0, 50_000).flag(0) == :ok
}
