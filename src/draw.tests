test "each rank is drawn about equally often" {
  bound = each(1, 2, 3, 5, 255, 256, 257)
  var rng = random.new(1), seen = List.filled(bound, 0)
  for _ in 0..400 * bound {
    seen[Int(rank_below(edit rng, Nat.from_u64(u64(bound))).to_u64() else panic("it's small"))] += 1
  }

  expect seen.all(times => 300 < times < 500)  // Five standard deviations.
}

test "a bound of several words is covered evenly" {
  third = Nat.from_u64(1).shl(130)
  bound = third.mul(Nat.from_u64(3))
  var rng = random.new(1), thirds = [0; 3], odd = 0
  for _ in 0..3000 {
    rank = rank_below(edit rng, bound)
    thirds[Int(rank.shr(130).to_u64() else panic("it's small"))] += 1
    if rank.is_odd() { odd += 1 }
  }

  expect thirds.all(times => 870 < times < 1130) and 1360 < odd < 1640  // Five standard deviations.
}
