type Small = Int where 0 <= it <= 9

fn needs_of(amounts: [Int]) -> List<Need> { amounts.map(amount => Need { amount, weight: 1.0 }) }

fn offers_of(rows: [List<Int>]) -> List<Offer> {
  List.filled_by(rows.size, machine => {
    Offer { machine, amounts: rows[machine], bulk: F64(rows[machine].sum()) }
  })
}

test "of the machines that are enough alone, the least bulky is chosen" {
  expect choose(needs_of([3]), offers_of([[9], [2], [4], [5]])) == [2]
}

test "two machines are chosen to leave where the greedy choice needs three" {
  offers = offers_of([[1, 1, 0, 1, 1, 0], [1, 1, 1, 0, 0, 0], [0, 0, 0, 1, 1, 1]])
  expect choose(needs_of([1, 1, 1, 1, 1, 1]), offers) == [1, 2]
  expect choose(needs_of([6, 6]), offers_of([[4, 4], [5, 1], [1, 5], [2, 0], [0, 2]])).size == 2
}

test "a need that can't be met is met as far as it can be" {
  offers = offers_of([[1, 0], [0, 0], [2, 0]])
  expect not can_cover(needs_of([9, 1]), offers)
  expect choose(needs_of([9, 1]), offers) == [2, 0]
}

test "the machines chosen to leave are as few as the best of all subsets" (
  rows: [[Small; 3]; 8],
  wanted: [Small; 3],
) {
  amounts = wanted.map(amount => 3 * amount)
  is_enough = List.filled_by(256, subset => {
    [0, 1, 2].all(i => {
      var total = 0
      for machine, row in rows { total += row[i] * ((subset >> machine) & 1) }
      total >= min(amounts[i], rows.sum(row => row[i]))
    })
  })

  chosen = choose(needs_of(amounts), offers_of(rows.map(row => row.map(amount => Int(amount)))))
  expect is_enough[chosen.sum(machine => 1 << machine)]
  for subset, enough in is_enough {
    if enough { expect chosen.size <= u8(subset).count_ones() }
  }
}
