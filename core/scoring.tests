import big { Integer }

fn Score.big_steps(self) -> Integer {
  whole = Integer.from_i128(@high).shl(64).add(Integer.from_i128(@low))
  whole.shl(64).add(Integer.from_i128(@fraction))
}

expect Score.of_square_over(12, 9) == Score.from_whole(16)
expect Score.of_square_over(3, 2) == Score { high: 0, low: 4, fraction: 1 << 63 }
expect Score.of_square_over(10, 3) == Score { high: 0, low: 33, fraction: u64.max_value() / 3 }

type Divisor = Int where it > 0

test "a square's score agrees with big integers" (quotient: Int, extra: Divisor, divisor: Divisor) {
  value = (i128(quotient) * divisor + extra % divisor).abs()
  square = Integer.from_i128(value).pow(2).shl(64)
  expect Score.of_square_over(value, divisor).big_steps()
    == square.div_rounded(Integer.from_int(divisor), :floor)
}

// A step either side of a whole number, or of a multiple of 2^64, carries into each part.
test "scores add and compare as big integers do" (whole: Int, fraction: u64, slack: u8) {
  ours = each(Score.from_whole(whole), Score { high: whole, low: u64.max_value(), fraction })
  nudge = each(
    Score { high: 0, low: 0, fraction: slack },
    Score { high: 0, low: 0, fraction: u64(slack) + 1 },
    Score { high: 0, low: 0, fraction },
    Score { high: 0, low: 1, fraction: 0 },
    Score { high: whole, low: 0, fraction: 0 },
    Score { high: -1, low: u64.max_value(), fraction: u64.max_value() - slack },
  )

  theirs = ours.add(nudge)
  expect theirs.big_steps() == ours.big_steps().add(nudge.big_steps())
  expect theirs.is_above(ours) == (nudge.big_steps().sign() == 1)

  is_near = nudge.big_steps().abs().compare(Integer.from_int(slack)) <= 0
  expect ours.is_near(theirs, slack) == is_near and theirs.is_near(ours, slack) == is_near
}
