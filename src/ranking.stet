// Keeps the best few of a search's finds. Each has a key of its own, and the lower key is better.
pub type Top = Int where it >= 1

// The best few finds, and how many there are in all.
pub data Shortlist<T> { best: List<T>, total: Size }

// The finds that may yet be among the best `top`. Once enough have been kept to fill the list,
// `cutoff` is the key of its last. Most finds are worse than that, and needn't be sorted.
pub data Contenders<T: Equal + Copy, K: Ordered + Copy + Owned> {
  kept: List<T> = [],
  cutoff: K? = none,
}

pub fn Contenders.add(edit self, take found: List<T>, top: Top, key: pure fn(T) -> K) {
  proved require @is_consistent(top, key), found.all_distinct(key)
  proved require every new in found {
    every each in @kept { key(each) != key(new) }
  }

  claim @is_consistent(top, key)
  claim min(top, old @kept.size + old found.size) <= @kept.size <= old @kept.size + old found.size
  claim every each in @kept { (old @kept).has(each) or (old found).has(each) }
  claim every other: T {
    if (old found).has(other) or (old self).accounts_for(other, top, key) {
      @accounts_for(other, top, key)
    }
  }

  if @cutoff is some(last) { found = found.filter(each => key(each) <= last) }

  // What was required of the keys still holds of the finds that are left.
  prove found.all_distinct(key)
  prove every new in found {
    every each in @kept { key(each) != key(new) }
  }

  spec earlier = @kept
  @kept.append(found)

  // Each find that was dropped still has at least as many better ones.
  prove every other: T {
    count_better(@kept, other, key) >= count_better(earlier, other, key)
  }

  // Waiting until half can go keeps a long list from being sorted again for each batch.
  if @kept.size / 2 >= top {
    keep_best(edit @kept, top, key)
    @cutoff = key(@kept[top - 1])
  }
}

// Returns the best `top`, best first.
pub fn Contenders.winners(take self, top: Top, key: pure fn(T) -> K) -> List<T> {
  proved require @is_consistent(top, key)

  claim result.size == min(top, old @kept.size)
  claim result.all_distinct(key) and every each in result { (old @kept).has(each) }
  claim is_best_first(result, key)

  // A find is only left off if the list is full of better ones.
  claim every other: T {
    if (old self).accounts_for(other, top, key) {
      result.has(other) or (result.size == top and every each in result { key(each) < key(other) })
    }
  }

  keep_best(edit @kept, top, key)
  @kept
}

// No two have the same key, and whatever misses the cutoff has enough better ones to fill the list.
pub spec fn Contenders.is_consistent(self, top: Top, key: fn(T) -> K) -> Bool {
  @kept.all_distinct(key) and (@cutoff is none or @kept.size >= top) and every other: T {
    if @cutoff is some(last) and key(other) > last { count_better(@kept, other, key) >= top }
  }
}

// The find is still here, or else enough better ones are to fill the list.
pub spec fn Contenders.accounts_for(self, other: T, top: Top, key: fn(T) -> K) -> Bool {
  @kept.has(other) or count_better(@kept, other, key) >= top
}

// Sorts them, best first, and drops all but the first `top`.
pub fn keep_best<T: Equal + Copy, K: Ordered>(edit found: List<T>, top: Top, key: pure fn(T) -> K) {
  proved require found.all_distinct(key)

  claim found.size == min(top, old found.size)
  claim found.all_distinct(key) and every kept in found { (old found).has(kept) }
  claim is_best_first(found, key)

  // What's dropped, now or earlier, is worse than all of a full list.
  claim every other: T {
    if (old found).has(other) or count_better(old found, other, key) >= top {
      found.has(other) or count_better(found, other, key) == top
    }
  }

  found.sort_by(key)
  prove is_best_first(found, key)
  prove every other: T {
    if found.has(other) or count_better(found, other, key) >= top {
      found.first_items(top).has(other) or count_better(found.first_items(top), other, key) == top
    }
  } by {
    better_ones_lead(found, top, other, key)
  }

  found.truncate(top)
}

// In a sorted list, those that are better than `other` are at the front.
proof fn better_ones_lead<T: Exact, K: Ordered + Exact>(
  sorted: [T],
  top: Top,
  other: T,
  key: fn(T) -> K,
) {
  require is_best_first(sorted, key)

  claim if sorted.size >= top
      and (sorted[top..].has(other) or count_better(sorted, other, key) >= top) {
    count_better(sorted[..top], other, key) == top
  }

  if sorted.size < top { return }
  if key(sorted[top - 1]) < key(other) {
    // If the last one that's kept is better than `other`, so is each earlier one.
    prove every each in sorted[..top] { key(each) < key(other) }
  } else {
    // If it isn't, no later one is either, so there are too few.
    prove every each in sorted[top - 1..] { not (key(each) < key(other)) }
    (head, tail) = (sorted[..top - 1], sorted[top - 1..])
    prove head + tail == sorted
    count_join(head, tail, each => key(each) < key(other))

    // Nor is `other` among the rest, so the claim's condition can't hold.
    prove count_better(sorted, other, key) < top and not sorted[top..].has(other)
  }
}

pub spec fn count_better<T: Exact, K: Ordered + Exact>(
  found: [T],
  other: T,
  key: fn(T) -> K,
) -> Int {
  found.count(each => key(each) < key(other))
}

spec fn is_best_first<T: Exact, K: Ordered + Exact>(found: [T], key: fn(T) -> K) -> Bool {
  every j in 0..found.size {
    every i in 0..j { key(found[i]) < key(found[j]) }
  }
}
