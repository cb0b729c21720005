// What several claims say about a list.

pub spec fn has_each_once<T: Equal + Exact>(items: [T]) -> Bool {
  every later in 0..items.size {
    every earlier in 0..later { items[earlier] != items[later] }
  }
}
