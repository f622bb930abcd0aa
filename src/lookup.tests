// Compares searches and `on_file` with a plain list of customers, through the real routes. Every
// name is typed afresh each time that it's used, in any of the ways that mean the same.
import json
import random
import server/scenarios
import ./dealership { Team, column, with_team }

test name_key {
  "Đặng Ħal Ŧor"     => "dang hal tor"
  "Müller Mueller"   => "muller mueller"
  "Strauß Æbelø Þóð" => "strauss æbelo þoð"
  "हिंदी"             => "हिंदी"
}

// Each row has the ways to type one letter, with the plain one first. No two rows are the same
// letter, since only the accents of Latin letters are ignored, and no letter is spelled out.
const letters: List<List<Text>> = [
  ["a", "A", "á", "Ä", "å", "a\u{301}", "ặ"],
  ["e", "E", "É", "ễ", "e\u{302}\u{303}"],
  ["i", "I", "ı", "İ", "í", "i\u{307}"],
  ["l", "L", "ł", "Ł", "ľ"],
  ["o", "Ö", "ø", "Ø", "ǿ", "ơ"],
  ["'", "’"],
  ["æ", "Æ", "ǣ"],
  ["и", "И"],
  ["й", "Й", "и\u{306}"],
  ["α", "Α"],
  ["ά", "Ά", "α\u{301}"],
  ["하"],
  ["한", "\u{1112}\u{1161}\u{11ab}"],
]

const gaps: List<List<Text>> = [[" ", "  ", "\t", "\u{a0}", " \u{202f}\n", "\u{3000}"], ["-"]]

fn pick<T: Copy>(edit rng: random.Rng, items: [T]) -> T { items[rng.below(items.size)] }

fn random_name(edit rng: random.Rng) -> Text {
  var name = ""
  for word in 0..rng.between(1, 2) {
    if word > 0 { name.add(pick(edit rng, gaps)[0]) }
    for _ in 0..rng.between(1, 2) { name.add(pick(edit rng, letters)[0]) }
  }

  name
}

fn retyped(edit rng: random.Rng, plain: Str) -> Text {
  var typed = pick<Text>(edit rng, ["", "", "\u{a0}"])
  for char in plain.chars {
    ways = (letters + gaps).first_where(row => row[0] == "{char}") else panic("it has a row")
    typed.add(pick(edit rng, ways))
  }

  typed + pick<Text>(edit rng, ["", "", " \t"])
}

const phones: List<Text?> = [none, none, "unlisted", "0100", "5550100", "5550177", "5550142"]

// `name` is the plain spelling of `typed`. `merged` has each duplicate as it was at its merge.
data Record { id: Text, typed: Text, name: Text, phone: Text?, merged: List<Record> = [] }

fn Record.any_part(self, is_wanted: fn(Record) -> Bool) -> Bool {
  is_wanted(self) or @merged.any(part => is_wanted(part))
}

fn Record.is_found_by(self, name: Str, phone: Str) -> Bool {
  @any_part(it => (" " + it.name).replace("-", "- ").contains((" " + name).replace("-", "- ")))
    and @any_part(it => (it.phone else "").ends_with(phone))
}

fn Record.is_on_file_as(self, name: Str, phone: Text?, is_returning: Bool) -> Bool {
  has_digits = phone is not none and phone != "unlisted"
  @any_part(it => it.name == name)
    and (is_returning or (has_digits and @any_part(it => it.phone == phone)))
}

// The records are in the order that they were logged.
data Desk { records: List<Record> = [], names_used: List<Text> = [] }

fn Desk.some_name(edit self, edit rng: random.Rng) -> Text {
  if @names_used.is_empty() or rng.below(2) == 0 {
    @names_used.push(random_name(edit rng))
    return @names_used[@names_used.size - 1]
  }

  pick(edit rng, @names_used)
}

fn Desk.log(edit self, team: Team, edit rng: random.Rng) {
  (name, phone, is_returning) = (@some_name(edit rng), pick(edit rng, phones), rng.below(4) == 0)
  typed = retyped(edit rng, name)
  reply = team.try_logging(typed, phone, is_returning)
  if @records.any(record => record.is_on_file_as(name, phone, is_returning)) {
    expect reply.status() == 409 and reply.text_at("error") == "on_file"
    return
  }

  visit = dealership.Logged.of(reply)
  expect visit.end_as(team.rita, "left").status() == 200
  @records.push(Record { id: visit.customer, typed, name, phone })
}

fn Desk.correct(edit self, team: Team, edit rng: random.Rng) {
  (name, phone) = (@some_name(edit rng), pick(edit rng, phones))
  edit record = @records[rng.below(@records.size)]
  record = Record { ..record, typed: retyped(edit rng, name), name, phone }
  body = dealership.details(record.typed, phone).finish()
  expect team.rita.put("/customers/{record.id}", body).status() == 200
}

// Whatever the list says, the details that found either record still find the customer.
fn Desk.merge(edit self, team: Team, edit rng: random.Rng) {
  duplicate = @records.remove(rng.below(@records.size))
  edit kept = @records[rng.below(@records.size)]
  queries = ([copy kept, duplicate] + kept.merged + duplicate.merged).map(part => {
    query_for(part.typed, (part.phone else "").replace("unlisted", ""))
  })

  body = json.object().put("duplicate", duplicate.id).put("reason", "Logged twice.")
  expect team.owner.post("/customers/{kept.id}/merge", body.finish()).status() == 200
  for query in queries { expect team.ann.get(query).contains(kept.id) }

  kept.phone = kept.phone else duplicate.phone
  kept.merged.append([duplicate] + duplicate.merged)
}

fn query_for(name: Str, phone: Str) -> Text {
  "/customers?name={name.percent_encode()}" + if phone == "" { "" } else { "&phone={phone}" }
}

// Looks for any part of a name, which may be empty, or may start in the middle of a word.
fn Desk.search(edit self, team: Team, edit rng: random.Rng) {
  chars = @some_name(edit rng).char_list()
  start = if rng.below(2) == 0 { 0 } else { rng.below(chars.size) }
  part = chars[start..rng.between(start, chars.size)].map(char => "{char}").join("")
  (name, phone) = (part.trim(), pick<Text>(edit rng, ["", "", "0100", "50100", "0177"]))
  found = team.ann.get(query_for(retyped(edit rng, name), phone))
  expected =
    @records.filter(record => record.is_found_by(name, phone)).sorted_by(record => record.name[..])
  expect column(found, "customers", "name") == expected.map(record => record.typed).join(" ")
  expect column(found, "customers", "id") == expected.map(record => record.id).join(" ")
}

test "however names are typed or merged, the desk finds just whom a plain list does"
    with scenarios {
  var desk = Desk {}, rng = random.new(each(0..8))
  with_team(team => {
    for _ in 0..80 {
      match rng.below(8) {
        0 if desk.records.size >= 2 => desk.correct(team, edit rng)
        1 | 2 if desk.records.size >= 2 => desk.merge(team, edit rng)
        else => desk.log(team, edit rng)
      }

      for _ in 0..2 { desk.search(team, edit rng) }
    }
  })
}
