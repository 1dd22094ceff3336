// Why the paths make up an order, however they've been joined.

part of profiles

spec fn times_held(paths: [List<Item>], item: Item) -> Int {
  paths.sum(path => path.count_of(item))
}

spec fn hold_each_once(paths: [List<Item>], size: Int) -> Bool {
  every item: Item { times_held(paths, item) == Int(0 <= item < size) }
}

proof fn singles_hold_each_once(paths: [List<Item>]) {
  require every item, path in paths { path == [item] }
  decreases paths.size

  claim hold_each_once(paths, paths.size)

  if paths.size > 0 { singles_hold_each_once(paths[..paths.size - 1]) }
}

proof fn flattened_has_each_once(paths: [List<Item>], size: Int) {
  require size >= 0, hold_each_once(paths, size)

  claim has_each_once(paths.flat_map(path => path), size)

  (items, all) = (paths.flat_map(path => path), range_list(0, size))
  prove every item in items + all { items.count_of(item) == all.count_of(item) } by {
    flattened_count(paths, item)
    prove if 0 <= item < size { all[item] == item }
  }

  orders.still_each_once(all, items, size)
}

proof fn flattened_count(paths: [List<Item>], item: Item) {
  decreases paths.size

  claim paths.flat_map(path => path).count_of(item) == times_held(paths, item)

  if paths.size > 0 { flattened_count(paths[..paths.size - 1], item) }
}
