import ./sketches { horseshoe }

test "the horseshoe has a stair to its roof" { expect has_roof_stair(horseshoe().floors()) }

test "a top floor with no stair, or with one that nobody can walk to, can't be built on" {
  var bare = horseshoe().floors(), cut_off = horseshoe().floors()
  bare[2].stairs.clear()
  cut_off[2].openings.clear()
  expect not has_roof_stair(bare) and not has_roof_stair(cut_off)
}
