// Decides where to cut a queue of households so that each part can finish in time. Parts are runs
// of the queue, so neighbors stay together and in order.

// Returns the positions at which new parts begin, in order. `needs` has the time that each
// household is expected to take, which is zero for one that's away.
//
// It makes as few parts as will fit. A household that can't finish in time even by itself shares
// its part only with those that are away.
pub fn cuts(needs: [Duration], time_left: Duration) -> List<Size> {
  claim every cut in result { 0 < cut < needs.size }
  claim every i in 1..result.size { result[i - 1] < result[i] }

  fewest = cuts_within(needs, time_left)
  if fewest.is_empty() { return fewest }

  // Filling each part to the brim would have it split again at the first delay. So even the parts
  // out, by finding the lowest limit that doesn't take another.
  var low = 0s, high = max(time_left, 0s)
  while low < high {
    middle = low + (high - low) / 2
    if cuts_within(needs, middle).size == fewest.size { high = middle } else { low = middle + 1us }
  }

  cuts_within(needs, high)
}

fn cuts_within(needs: [Duration], limit: Duration) -> List<Size> {
  claim every cut in result { 0 < cut < needs.size }
  claim every i in 1..result.size { result[i - 1] < result[i] }

  var found = List<Size>(), load = 0s
  for position, need in needs {
    if load > 0s and need > 0s and load + need > limit {
      found.push(position)
      load = 0s
    }

    load += need
  }

  found
}
