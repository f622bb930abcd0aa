// Divides the credit for a sale.
import json { Json }
import server/store

pub data Share is Json { salesperson: Text, percent: Percent }
pub type Percent = Int where 0 <= it <= 100
pub type CloserPercent = Int where 1 <= it <= 100

pub type Split { pub readonly shares: List<Share> }
  claim @shares.sum(share => share.percent) == 100

pub Split is store.Row
pub Split is Equal

pub fn split_equally(names: [Text]) -> Split {
  require not names.is_empty()
  claim result.shares.size == names.size
  claim every i in 0..names.size { result.shares[i].salesperson == names[i] }

  // Nobody gets less than someone after them, or two points more. Nobody gets nothing, unless there
  // are more people than points.
  claim every i in 0..names.size {
    every j in i..names.size {
      0 <= result.shares[i].percent - result.shares[j].percent <= 1
    }
  }

  claim if names.size <= 100 {
    every share in result.shares { share.percent > 0 }
  }

  Split { shares: divide(100, names) }
}

// The name at `closer_at` gets `percent`, and the others divide the rest equally.
pub fn split_with_closer(names: [Text], closer_at: Int, percent: CloserPercent) -> Split {
  require 0 <= closer_at < names.size
  require names.size > 1 or percent == 100
  require names.size - 1 <= 100 - percent
  claim result.shares.size == names.size
  claim every i in 0..names.size { result.shares[i].salesperson == names[i] }
  claim result.shares[closer_at].percent == percent

  claim every i in 0..names.size {
    every j in i..names.size {
      if i != closer_at and j != closer_at {
        0 <= result.shares[i].percent - result.shares[j].percent <= 1
      }
    }
  }

  claim every share in result.shares { share.percent > 0 }

  var others = copy names
  closer = others.remove(closer_at)
  var shares = divide(100 - percent, others)
  shares.insert(closer_at, Share { salesperson: closer, percent })
  Split { shares }
}

// The points that don't divide evenly go one each to the first names.
fn divide(points: Percent, names: [Text]) -> List<Share> {
  require points == 0 or not names.is_empty()
  claim result.size == names.size and result.sum(share => share.percent) == points
  claim every i in 0..names.size { result[i].salesperson == names[i] }
  claim every i in 0..names.size {
    every j in i..names.size { 0 <= result[i].percent - result[j].percent <= 1 }
  }

  claim if names.size <= points {
    every share in result { share.percent > 0 }
  }

  if names.is_empty() { return [] }
  (each, left_over) = (points / names.size, points % names.size)
  var shares = List<Share>()
  for index, name in names {
    invariant shares.sum(share => share.percent) == index * each + min(index, left_over)

    shares.push(Share {
      salesperson: name,
      percent: if index < left_over { each + 1 } else { each },
    })
  }

  shares
}
