// The rule that nobody's words are reordered. Other code proposes an order, and this has the last
// say.

// Items are numbered from 0, and `owners` says whose each one is. `ranks` proposes where each
// should go, with the lowest first. An item that would overtake an earlier one of its owner's waits
// behind that one.
pub fn keep_owners_order(owners: [Int], ranks: [Int]) -> List<Int> {
  require ranks.size == owners.size

  // Every item is there once.
  claim is_permutation(result, range_list(0, owners.size))
  claim every item in result { 0 <= item < owners.size }

  // No two items of one owner have changed places.
  claim every later in 0..result.size {
    every earlier in 0..later {
      owners[result[earlier]] != owners[result[later]] or result[earlier] <= result[later]
    }
  }

  delayed = delay(owners, ranks)
  var items = List.filled_by(owners.size, item => Int(item))
  items.sort_by(item => (delayed[item], item))
  items
}

fn delay(owners: [Int], ranks: [Int]) -> List<Int> {
  require ranks.size == owners.size
  claim result.size == owners.size
  claim every later in 0..result.size {
    every earlier in 0..later {
      owners[earlier] != owners[later] or result[earlier] <= result[later]
    }
  }

  var delayed = List<Int>(), latest = Map<Int, Int>()
  for at, owner in owners {
    invariant delayed.size == at
    invariant every item in 0..at {
      latest.get(owners[item]) is some(rank) and delayed[item] <= rank
    }

    rank = max(ranks[at], latest.get(owner) else ranks[at])
    latest[owner] = rank
    delayed.push(rank)
  }

  delayed
}

expect keep_owners_order([1, 1, 2], [0, 2, 1]) == [0, 2, 1]
expect keep_owners_order([1, 1, 2], [2, 0, 1]) == [2, 0, 1]
