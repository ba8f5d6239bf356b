import sorted

// Returns the middle value, or the lower of two middles.
pub fn median<T: Copy + Ordered>(take values: List<T>) -> T? {
  if values.is_empty() { return none }
  middle = (values.size - 1) / 2
  sorted.select_nth(edit values, middle, (a, b) => a < b)
  values[middle]
}

expect median([3, 1, 2]) == 2 and median([4, 1, 3, 2]) == 2 and median(List<Int>()) is none
