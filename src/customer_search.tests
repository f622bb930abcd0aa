import server/scenarios { kill, start }
import ./dealership { Team, column, details, with_team }

test "customers are found by how their name begins" with scenarios {
  with_team(team => {
    zoe = team.new_visitor("Zoë Park", "555-0100")
    _ = team.new_visitor()
    found = team.ann.get("/customers?name=ZO")
    expect column(found, "customers", "id") == zoe.customer
    expect column(team.ann.get("/customers"), "customers", "name") == "Pat Doe Zoë Park"
    expect team.ann.get("/customers/{zoe.customer}").text_at("phone") == "555-0100"
  })
}

test "customers are found by any word of their name, and by how their phone ends" with scenarios {
  with_team(team => {
    _ = team.new_visitor("Maria Lopez", "(555) 010-0100")
    _ = team.new_visitor("Luis Lopez-Long")
    _ = team.new_visitor("Ana Long", "555 010 0177")
    for name in ["l", "lo"] {
      expect team.found("name={name}") == "Ana Long Luis Lopez-Long Maria Lopez"
      expect pages_of_one(team, "name={name}") == ["Ana Long", "Luis Lopez-Long", "Maria Lopez"]
    }

    expect team.found("name=LONG") == "Ana Long Luis Lopez-Long"
    expect team.found("name=lopez-l") == "Luis Lopez-Long"
    for query in ["name=m", "name=maria+lo", "phone=01-00", "phone=5550100100&name=lo"] {
      expect team.found(query) == "Maria Lopez"
    }

    for query in ["name=opez", "name=o", "name=long&phone=0100", "phone=5550", "phone=90100"] {
      expect team.found(query) == ""
    }

    // The last has four Arabic digits.
    for phone in ["1-00", "", "none", "%D9%A1".repeat(4)] {
      expect team.ann.get("/customers?phone={phone}").status() == 400
    }
  })
}

fn pages_of_one(team: Team, query: Str) -> List<Text> {
  var names = List<Text>(), from = ""
  loop {
    page = team.ann.get("/customers?{query}&limit=1&from={from}")
    names.push(column(page, "customers", "name"))
    if not page.body.contains(`"next"`) { return names }
    from = page.text_at("next")
  }
}

test "the indexes hide nobody from a search, in any script" (
  picks: List<List<u8>>,
  wanted: List<u8>,
) {
  var state = State {}
  for number, each in picks {
    (name, phone) = (spell(each.first_items(8)) + "a", "000" + spell(each.last_items(8)))
    state.customers.insert("{number}", Customer { name, phone })
  }

  filter = Filter(spell(wanted.first_items(each(0..4))), each("", "0000", "00001"))
  everyone = state.customers.all_by(it => it.name).to_list()
  expect search(state, filter, "", picks.size + 1).items
    == everyone.filter(((_, customer)) => filter.matches(customer.names(), customer.phones()))
}

fn spell(picks: [u8]) -> Text {
  picks.map(pick => ["a", "É", "李", "ß", " ", "-", "0", "1"][pick % 8]).join("")
}

test "a returning visitor whose name is on file has to be looked up" with scenarios {
  with_team(team => {
    _ = team.new_visitor()
    namesake = `{"name":"pat doe ","language":"en","is_returning":true}`
    expect team.rita.post("/visits", namesake).text_at("error") == "on_file"
    expect team.rita.post("/visits", `{"customer":"none","language":"en"}`).status() == 404
    expect team.rita.post("/visits", `{"language":"en"}`).status() == 400
  })
}

test "a visitor whose name and phone are one customer's has to be looked up" with scenarios {
  with_team(team => {
    team.new_visitor("Maria Lopez", "(555) 010-0100").served_by(team.ann)
    refused = team.try_logging("maria lopez", "5550100100")
    expect refused.status() == 409 and refused.text_at("error") == "on_file"
    expect team.found("") == "Maria Lopez"

    _ = team.new_visitor("Jo Lopez", "12")
    _ = team.new_visitor("Jo Lopez", "5550100100")
    expect team.try_logging("JO LOPEZ", "ext. 12").text_at("error") == "on_file"
    for phone in ["010-0100", "1 555 010 0100", "unlisted", "unlisted"] {
      expect team.try_logging("Maria Lopez", phone).status() == 201
    }
  })
}

test "an accent, an apostrophe or a space hides no customer" with scenarios {
  with_team(team => {
    customers = [
      ("José Ruiz", "jose+r", "Jose Ruiz"),
      ("Ayşe Yıldız", "YILDIZ", "AYŞE YILDIZ"),
      ("Sean O’Brien", "o'brien", "Sean O'Brien"),
      ("Maria  Lopez", "maria+lopez", "Maria Lopez"),
    ]

    for (name, _, _) in customers { _ = team.new_visitor(name, "555 0100") }
    kill()
    start([])
    for (name, query, retyped) in customers {
      expect team.found("name={query}") == name
      for refused in [
        team.try_logging(retyped, "555 0100"),
        team.try_logging(retyped, none, true),
      ] {
        expect refused.status() == 409 and refused.text_at("error") == "on_file"
      }
    }

    _ = team.new_visitor("Jose Ruiz", "555 0199")
    expect team.found("name=jos%C3%A9") == "José Ruiz Jose Ruiz"
  })
}

// Only a correction can now make such a pair, which earlier releases would log.
test "two spellings that are on file with one phone are both found, and can be merged"
    with scenarios {
  with_team(team => {
    (first, second) = (team.new_visitor("José Ruiz", "555 0100"), team.new_visitor("Joe"))
    correction = details("Jose Ruiz", "555 0100").finish()
    expect team.rita.put("/customers/{second.customer}", correction).status() == 200
    for visit in [first, second] { expect visit.end_as(team.rita, "left").status() == 200 }
    kill()
    start([])
    expect team.found("name=jose") == "José Ruiz Jose Ruiz"
    expect second.merge_as(team.owner, first).status() == 200
    expect team.found("name=jose") == "José Ruiz"
  })
}
