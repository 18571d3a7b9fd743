import ./asking { house_with }

test "a roof is small up to 200 places, and medium up to 1,000" {
  (places, expected) = each(
    (200, Workload.small),
    (201, Workload.medium),
    (1000, Workload.medium),
    (1001, Workload.large),
  )

  // It has one course, and a column every 10 mm.
  lean_to = "shape=mono length={290 + 10 * places} width=500 pitch=0 overhang=0"
  expect of("LIST a {lean_to} sheet=300 rib=1 sidelap=290") == expected
}

test "places are counted with the longest sold length" {
  barn = "LIST a {house_with("length=20000")}"
  expect of(barn) == :small and of("{barn} shortest=1000 step=100 longest=1000") == :medium
}
