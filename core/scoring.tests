import big { Integer }

fn Score.from_whole(whole: i128) -> Score {
  Score { high: whole >> 64, low: u64.wrap(whole), fraction: 0 }
}

fn Score.big_ticks(self) -> Integer {
  whole = Integer.from_i128(@high).shl(64).add(Integer.from_i128(@low))
  whole.shl(64).add(Integer.from_i128(@fraction))
}

expect Rounded.of_square_over(12, 9).score == Score.from_whole(16)
expect Rounded.of_square_over(3, 2).score == Score { high: 0, low: 4, fraction: 1 << 63 }

expect Rounded.of_square_over(10, 3) == Rounded {
  score: Score { high: 0, low: 33, fraction: u64.max_value() / 3 },
  loss: Loss { top: 1, bottom: 3 },
}

expect Loss { top: 0, bottom: 3 }.matches(Loss { top: 0, bottom: 5 })
expect Loss { top: 1, bottom: 3 }.matches(Loss { top: 1, bottom: 3 })
expect not Loss { top: 1, bottom: 3 }.matches(Loss { top: 1, bottom: 5 })
expect not Loss { top: 1, bottom: 3 }.matches(Loss { top: 2, bottom: 3 })

type Divisor = Int where it > 0

test "a square's score agrees with big integers" (quotient: Int, extra: Divisor, divisor: Divisor) {
  value = (i128(quotient) * divisor + extra % divisor).abs()
  square = Integer.from_i128(value).pow(2).shl(64)
  exact = try square.div_rem_floor(Integer.from_int(divisor))
  rounded = Rounded.of_square_over(value, divisor)
  expect rounded.score.big_ticks() == exact.quotient
  expect Integer.from_i128(rounded.loss.top) == exact.remainder and rounded.loss.bottom == divisor
}

// A tick either side of a whole number, or of a multiple of 2^64, carries into each part.
test "scores add and compare as big integers do" (whole: Int, fraction: u64, slack: u8) {
  ours = each(Score.from_whole(whole), Score { high: whole, low: u64.max_value(), fraction })
  nudge = each(
    Score { high: 0, low: 0, fraction: slack },
    Score { high: 0, low: 0, fraction: u64(slack) + 1 },
    Score { high: 0, low: 0, fraction },
    Score { high: 0, low: 1, fraction: 0 },
    Score { high: whole, low: 0, fraction: 0 },
    Score { high: -1, low: u64.max_value(), fraction: u64.max_value() - slack },
  )

  theirs = ours.add(nudge)
  expect theirs.big_ticks() == ours.big_ticks().add(nudge.big_ticks())
  expect theirs.is_above(ours) == (nudge.big_ticks().sign() == 1)

  is_near = nudge.big_ticks().abs().compare(Integer.from_int(slack)) <= 0
  expect ours.is_near(theirs, slack) == is_near and theirs.is_near(ours, slack) == is_near
}
