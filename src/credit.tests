fn percents(people: Int) -> List<Int> {
  split_equally(List.filled_by(people, number => "s{number}")).shares
    .map(share => Int(share.percent))
}

expect percents(1) == [100]
expect percents(2) == [50, 50]
expect percents(3) == [34, 33, 33]
expect percents(7) == [15, 15, 14, 14, 14, 14, 14]
expect percents(101) == List.filled(100, 1) + [0]
