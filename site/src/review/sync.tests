test "a late tap, a missed footfall, a stray and an early tap" {
  expect compare([1030, 1700, 1980], [1000, 1450, 2000])
    == Sync { offsets: [30, none, -20], is_stray: [false, true, false] }
}
