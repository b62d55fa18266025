expect cuts([], 1h).is_empty()
expect cuts([1h, 1h, 1h], 3h).is_empty()
expect cuts([1h, 1h, 1h, 1h], 3h) == [2]
expect cuts([1h, 1h, 9h, 1h, 1h], 3h) == [2, 3]
expect cuts([1h, 0s, 1h, 1h], -5h) == [2, 3]

fn parts_of(hours: [Int], positions: [Size]) -> List<List<Int>> {
  var parts: List<List<Int>> = [[]]
  for position, need in hours {
    if positions.has(position) { parts.push([]) }
    parts[parts.size - 1].push(need)
  }

  parts
}

fn all_fit(parts: [List<Int>], limit: Int) -> Bool {
  parts.all(part => part.sum() <= limit or part.count(need => need > 0) <= 1)
}

test "in every small case, the parts fit, and no way of cutting makes fewer that do" {
  for digits in 0..1_024 {
    hours = List.filled_by(5, place => [0, 1, 2, 5][(digits >> (2 * place)) & 3])
    for limit in [-1, 0, 1, 2, 3, 4, 6, 9] {
      positions = cuts(hours.map(need => 1h * need), 1h * limit)
      expect all_fit(parts_of(hours, positions), limit)

      for choice in 0..16 {
        other = List.filled_by(4, i => Size(i + 1)).filter(at => ((choice >> (at - 1)) & 1) == 1)
        if other.size < positions.size { expect not all_fit(parts_of(hours, other), limit) }
      }
    }
  }
}
