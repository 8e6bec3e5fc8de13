import ./rules/hand { Joint }

// There are 2 hands, 13 joints and 24 amounts, so each of 624 nudges should come about 100 times in
// 93,600 births, give or take 10. The bounds here are six times the expected spread.
test "two babies in three get a nudge, and chance favors no hand, joint or amount" {
  var counts = Map<(Side, Joint, Int), Int>(), untouched = 0
  for _ in 0..93_600 {
    match roll_nudge() {
      some(nudge) => counts.get_or_insert((nudge.side, nudge.joint, nudge.amount), 0) += 1
      none => untouched += 1
    }
  }

  expect (untouched - 31_200).abs() <= 865
  expect counts.size == 624
  for (_, _, amount), count in counts { expect 1 <= amount.abs() <= 12 and 40 <= count <= 160 }

  expect (counts.filter((key, _) => key.0 == :left).values().sum() - 31_200).abs() <= 865
  expect (counts.filter((key, _) => key.2 < 0).values().sum() - 31_200).abs() <= 865
}
