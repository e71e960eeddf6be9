// Why two cabins whose rows have the same sizes are the same cabin.
part of cabin

proof fn sizes_decide_cabin(one: Cabin, other: Cabin) {
  require every row in 0..max(one.row_count, other.row_count) {
    one.row_size(row) == other.row_size(row)
  }

  claim one == other

  prove every row in one.row_of + other.row_of {
    one.row_of.count_of(row) == other.row_of.count_of(row)
  } by {
    prove one.row_size(row) == other.row_size(row)
  }

  permutation_sorted(one.row_of, other.row_of, (row, later) => row < later)
}
