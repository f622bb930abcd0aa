const team: List<Candidate> = [
  Candidate { name: "ann", languages: ["en"] },
  Candidate { name: "bo", languages: ["en", "es"] },
  Candidate { name: "cy", languages: ["en"] },
]

// The name of each visitor's greeter, or "-" for one who has to wait.
fn greeters(serving: [Text], visitors: [Visitor]) -> Text {
  offers(team, serving, visitors).map(offer => offer?.salesperson else "-").join(" ")
}

test "visitors go down the line in the order that they arrived" {
  english = Visitor { language: "en" }
  expect greeters([], [english, english, english, english]) == "ann bo cy -"
  expect greeters(["ann"], [english]) == "bo"
  expect offers([], [], [english]) == [none]
}

test "a visitor waits for a busy speaker, and doesn't hold up those behind" {
  visitors = [Visitor { language: "es" }, Visitor { language: "en" }]
  expect greeters([], visitors) == "bo ann"
  expect greeters(["bo"], visitors) == "- ann"
}

test "the first in line greets a visitor when no speaker is left to ask" {
  expect greeters([], [Visitor { language: "ko" }]) == "ann"
  expect greeters([], [Visitor { language: "es", passed_by: ["bo"] }]) == "ann"
}

test "those who passed are asked again only once everyone has" {
  expect greeters(["cy"], [Visitor { language: "en", passed_by: ["ann", "bo"] }]) == "-"
  expect greeters([], [Visitor { language: "es", passed_by: ["ann", "bo", "cy"] }]) == "bo"
}

test "an offer says why each person ahead was skipped" {
  spanish = next_in_line(team, [], Visitor { language: "es" })
  expect spanish?.skipped == [Skip { salesperson: "ann", reason: :language }]
  english = next_in_line(team, ["bo"], Visitor { language: "en", passed_by: ["ann"] })
  expect english?.skipped
    == [Skip { salesperson: "ann", reason: :passed }, Skip { salesperson: "bo", reason: :busy }]
}

test "a returning visitor goes to the oldest claimant who is on duty and hasn't passed" {
  expect greeters([], [Visitor { language: "es", claimants: ["cy", "bo"] }]) == "cy"
  expect greeters(["cy"], [Visitor { language: "en", claimants: ["cy", "bo"] }]) == "cy"
  expect greeters([], [Visitor { language: "en", claimants: ["di", "bo"] }]) == "bo"
  expect greeters([], [Visitor { language: "en", claimants: ["cy"], passed_by: ["cy"] }]) == "ann"
}

test "someone whose own customer is waiting isn't offered a new visitor who came earlier" {
  visitors = [Visitor { language: "en" }, Visitor { language: "en", claimants: ["ann"] }]
  expect greeters([], visitors) == "bo ann"
}

test "a free claimant takes back their pass, unless an older one may still take the customer" {
  visitor = Visitor {
    language: "en",
    claimants: ["di", "ann", "bo"],
    passed_by: ["di", "ann", "bo", "cy"],
  }

  expect ["ann", "bo", "cy", "di"].filter(
    name => may_take_back_pass(name, false, team, visitor, none)
  ) == ["ann", "bo"]
  expect not may_take_back_pass("bo", true, team, visitor, none)
  expect not may_take_back_pass("bo", false, team, Visitor { ..visitor, passed_by: ["bo"] }, none)
  expect not may_take_back_pass("bo", false, team, visitor, Offer {
    salesperson: "ann",
    basis: :rotation,
  })
}
