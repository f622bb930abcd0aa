// Divides the credit for a sale.
import json { Json }
import server/store

pub data Share is Json { salesperson: Text, percent: Percent }
pub type Percent = Int where 0 <= it <= 100

pub type Split { pub readonly shares: List<Share> }
  claim @shares.sum(share => share.percent) == 100

pub Split is store.Row
pub Split is Equal

// The points that don't divide evenly go one each to the first names.
pub fn split_equally(names: [Text]) -> Split {
  require not names.is_empty()
  claim result.shares.size == names.size
  claim every i in 0..names.size { result.shares[i].salesperson == names[i] }

  // Nobody gets less than someone after them, or two points more. Nobody gets nothing, unless there
  // are more people than points.
  claim every i in 0..names.size {
    every j in i..names.size {
      0 <= result.shares[i].percent - result.shares[j].percent <= 1
    }
  }

  claim if names.size <= 100 {
    every share in result.shares { share.percent > 0 }
  }

  (each, left_over) = (100 / names.size, 100 % names.size)
  var shares = List<Share>()
  for index, name in names {
    invariant shares.sum(share => share.percent) == index * each + min(index, left_over)

    shares.push(Share {
      salesperson: name,
      percent: if index < left_over { each + 1 } else { each },
    })
  }

  Split { shares }
}
