fn on_day(number: Int) -> Moment { Moment.epoch() + 24h * number }

test "a claim lapses at the end of the set days, and contact renews it" {
  var claims = Claims()
  claims.record_contact("ann", on_day(0), 30)
  expect claims.claimants(on_day(30) - 1ms) == ["ann"]
  expect claims.claimants(on_day(30)).is_empty()

  claims.record_contact("ann", on_day(29), 30)
  expect claims.claimants(on_day(59) - 1ms) == ["ann"]
  expect claims.claimants(on_day(59)).is_empty()
}

test "a renewed claim keeps its age, and one that lapsed starts again as the youngest" {
  var claims = Claims()
  for name in ["ann", "bo", "ann"] { claims.record_contact(name, on_day(0), 3) }
  claims.record_contact("bo", on_day(2), 3)
  expect claims.claimants(on_day(2)) == ["ann", "bo"]

  claims.record_contact("ann", on_day(3), 3)
  expect claims.claimants(on_day(3)) == ["bo", "ann"]
}

test "a contact shortens no claim, with fewer days or a clock that was set back" {
  var claims = Claims()
  claims.record_contact("ann", on_day(10), 30)
  expect claims.record_contact("ann", on_day(11), 3) == on_day(40)
  expect claims.record_contact("ann", on_day(0), 30) == on_day(40)
  expect claims.record_contact("ann", on_day(37), 3) == on_day(40)
  expect claims.record_contact("ann", on_day(38), 3) == on_day(41)
}

test "the longest claim can be made far in the future" {
  var claims = Claims()
  claims.record_contact("ann", on_day(3_000_000), 3_650)
  expect claims.claimants(on_day(3_003_649)) == ["ann"]
}

fn made_on(day: Int, names: [Str]) -> Claims {
  var claims = Claims()
  for name in names { claims.record_contact(name, on_day(day), 30) }
  claims
}

fn until(salesperson: Str, day: Int) -> Claim { Claim { salesperson, lapses_at: on_day(day) } }

test "someone with a claim on both records keeps the later time and the older position" {
  (early, late) = (made_on(0, ["cy", "ann"]), made_on(20, ["bo", "ann"]))
  expect combine(early, late, on_day(25)).all
    == [until("cy", 30), until("ann", 50), until("bo", 50)]
  expect combine(late, early, on_day(25)).all
    == [until("bo", 50), until("ann", 50), until("cy", 30)]
}

test "a claim that has just lapsed isn't revived by combining, and lends no position" {
  (early, late) = (made_on(0, ["cy", "ann"]), made_on(20, ["bo", "ann"]))
  expect combine(early, late, on_day(30)) == late
  expect combine(early, Claims(), on_day(30)) == Claims()
}
