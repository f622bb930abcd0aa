fn percents(people: Int) -> List<Int> {
  split_equally(List.filled_by(people, number => "s{number}")).shares
    .map(share => Int(share.percent))
}

expect percents(1) == [100]
expect percents(2) == [50, 50]
expect percents(3) == [34, 33, 33]
expect percents(7) == [15, 15, 14, 14, 14, 14, 14]
expect percents(101) == List.filled(100, 1) + [0]

fn percents_with_closer(people: Int, closer_at: Int, percent: CloserPercent) -> List<Int> {
  names = List.filled_by(people, number => "s{number}")
  shares = split_with_closer(names, closer_at, percent).shares
  expect shares.map(share => share.salesperson) == names
  shares.map(share => Int(share.percent))
}

test percents_with_closer {
  3, 2, 50  => [25, 25, 50]
  3, 0, 55  => [55, 23, 22]
  3, 1, 9   => [46, 9, 45]
  4, 3, 50  => [17, 17, 16, 50]
  2, 0, 1   => [1, 99]
  4, 1, 97  => [1, 97, 1, 1]
  3, 1, 98  => [1, 98, 1]
  1, 0, 100 => [100]
}
