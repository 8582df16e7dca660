// Lemmas about lists in general.

pub proof fn flat_map_size<T: Exact, U: Exact>(xs: [T], f: fn(T) -> List<U>, size: fn(T) -> Int) {
  require every x in xs { f(x).size == size(x) }

  claim xs.flat_map(f).size == xs.sum(size)
}
