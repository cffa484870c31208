test "each sample's taps really make its creature" {
  for species in Species.all { expect specimen(species).species() == species }
}
