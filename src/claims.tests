fn on_day(number: Int) -> Moment { Moment.epoch() + 24h * number }

test "a claim lapses at the end of the set days, and contact renews it" {
  var claims = Claims()
  claims.record_contact("ann", on_day(0), 30)
  expect claims.claimants(on_day(30) - 1ms) == ["ann"]
  expect claims.claimants(on_day(30)).is_empty()

  claims.record_contact("ann", on_day(29), 30)
  expect claims.claimants(on_day(59) - 1ms) == ["ann"]
  expect claims.claimants(on_day(59)).is_empty()
}

test "a renewed claim keeps its age, and one that lapsed starts again as the youngest" {
  var claims = Claims()
  for name in ["ann", "bo", "ann"] { claims.record_contact(name, on_day(0), 3) }
  claims.record_contact("bo", on_day(2), 3)
  expect claims.claimants(on_day(2)) == ["ann", "bo"]

  claims.record_contact("ann", on_day(3), 3)
  expect claims.claimants(on_day(3)) == ["bo", "ann"]
}

test "a contact shortens no claim, with fewer days or a clock that was set back" {
  var claims = Claims()
  claims.record_contact("ann", on_day(10), 30)
  expect claims.record_contact("ann", on_day(11), 3) == on_day(40)
  expect claims.record_contact("ann", on_day(0), 30) == on_day(40)
  expect claims.record_contact("ann", on_day(37), 3) == on_day(40)
  expect claims.record_contact("ann", on_day(38), 3) == on_day(41)
}

test "the longest claim can be made far in the future" {
  var claims = Claims()
  claims.record_contact("ann", on_day(3_000_000), 3_650)
  expect claims.claimants(on_day(3_003_649)) == ["ann"]
}
