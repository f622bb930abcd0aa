// Where one salesperson stands in the line.
//
// A place is a number, like a ticket at a deli counter: the lowest is first, and the back of the
// line is a number that nobody has had yet. So nobody's place changes when someone else moves.
import server/store

pub type Standing { pub readonly place: Int }
pub Standing is store.Row
pub Standing is Equal

pub fn Standing.new(back: Int) -> Standing { Standing { place: back } }

// The place that their next turn is taken from.
pub fn Standing.next_place(self) -> Int { @place }

pub fn Standing.go_to_back(edit self, back: Int) { @place = back }
