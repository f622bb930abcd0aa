// Where one salesperson stands in the line.
//
// A place is a number, like a ticket at a deli counter: the lowest is first, and the back of the
// line is a number that nobody has had yet. So nobody's place changes when someone else moves.
import server/store

// `restored` has the places of turns that were given back. They're held as well as the ordinary
// place, so a turn isn't lost if it comes back after the line has gone round.
pub type Standing { pub readonly place: Int, pub readonly restored: List<Int> = [] }
  claim every earlier in @restored { earlier < @place }

pub Standing is store.Row
pub Standing is Equal

pub fn Standing.new(back: Int) -> Standing { Standing { place: back } }

// The place that their next turn is taken from.
pub fn Standing.next_place(self) -> Int {
  claim result <= @place and every earlier in @restored { result <= earlier }
  claim result == @place or @restored.has(result)

  @restored.min() else @place
}

// They keep any restored turns.
pub fn Standing.go_to_back(edit self, back: Int) {
  require back > @place

  @place = back
}

// Returns the place that the turn was taken from.
pub fn Standing.spend_turn(edit self, back: Int) -> Int {
  require back > @place
  claim result == (old self).next_place()
  claim if (old @restored).is_empty() {
    @place == back and @restored.is_empty()
  } else {
    @place == old @place and @restored.size == (old @restored).size - 1
  }

  claim every earlier in old @restored { earlier == result or @restored.has(earlier) }

  spent = @next_place()
  if @restored.find(spent) is some(index) { _ = @restored.remove(index) } else { @place = back }
  spent
}

pub fn Standing.restore_turn(edit self, spent: Int) {
  require spent < @place
  claim @place == old @place and @restored == old @restored + [spent]

  @restored.push(spent)
}

// Whether they still have every place that they had.
pub fn Standing.keeps_all_of(self, earlier: Standing) -> Bool {
  claim if result { @next_place() <= earlier.next_place() }

  @place == earlier.place and earlier.restored.all(place => @restored.has(place))
}

// A turn that's given back puts them just where they were: not behind anyone whom they were ahead
// of, and not ahead of anyone whom they were behind.
pub proof fn restoring_undoes_spending(standing: Standing, back: Int) {
  require back > standing.place
  claim spent_and_restored(standing, back).next_place() == standing.next_place()
}

spec fn spent_and_restored(standing: Standing, back: Int) -> Standing {
  var after = copy standing
  spent = after.spend_turn(back)
  after.restore_turn(spent)
  after
}
