import ./inputs { numbers }

fn worst_of(given: Str, trimmed: Str, first: Int, last: Int) -> (F64?, Int) {
  worst = compare(numbers(given), numbers(trimmed), Counts { first, last })
  (exact.nearest_float(worst.error), worst.count)
}

test "the worst error may be at either end, or between them" {
  expect worst_of("0 1.5", "0 1", 0, 100) == (50.0, 100)
  expect worst_of("0 1.5", "0 1", -101, 100) == (50.5, -101)
  expect worst_of("0 74 -1", "0 0 0", 0, 74) == (1369.0, 37)
}

test "a tie goes to the lowest count" {
  expect worst_of("0 0 1", "0 0 2", -5, 5) == (25.0, -5)
  expect worst_of("1 2", "1 2", 3, 9) == (0.0, 3)
}

test "a large reading doesn't hide a small error" {
  expect worst_of("1e30 0.25", "1e30 0", 0, 8) == (2.0, 8)
}

test "readings too large for a double are still compared" {
  expect worst_of("0.5 1e308", "0 1e308", 0, 1000) == (0.5, 0)
  expect worst_of("0 1e308", "0 -1e308", 0, 1000) == (none, 1000)
}

test "the range may be one count, or reach the ends of an Int" {
  expect worst_of("1 1", "0 0", 7, 7) == (8.0, 7)
  expect worst_of("0 1", "0 0", Int.max_value() - 2, Int.max_value()).1 == Int.max_value()
  expect worst_of("0 1", "0 0", Int.min_value(), Int.min_value() + 2).1 == Int.min_value()
}

test "the range may be every Int" {
  (first, last) = (Int.min_value(), Int.max_value())
  expect worst_of("1 0", "0 0", first, last) == (1.0, first)
  expect worst_of("1 1", "0 0", first, last).1 == last
  expect worst_of("1e40 74 -1", "0 0 0", first, last).1 == 37
  expect worst_of("1e80 0 0 0 -1", "0 0 0 0 0", first, last).1 == 0
}

test "matches whole-number arithmetic" (given: [i8; 3], trimmed: [i8; 3], first: i8, width: u8) {
  last = Int(first) + width
  var expected = (-1, 0)
  for x in Int(first)..=last {
    before = Int(given[0]) + x * given[1] + x * x * given[2]
    after = Int(trimmed[0]) + x * trimmed[1] + x * x * trimmed[2]
    if (after - before).abs() > expected.0 { expected = ((after - before).abs(), x) }
  }

  given_text = given.map(n => "{n}").join(" ")
  trimmed_text = trimmed.map(n => "{n}").join(" ")
  expect worst_of(given_text, trimmed_text, first, last) == (F64(expected.0), expected.1)
}

test "halving the range finds what one scan does" (small: [i8; 3], first: i8, width: u8) {
  changes = small.map(n => Integer.from_int(n))
  counts = Counts { first, last: Int(first) + width }
  expect find_peak(changes, counts, each(1, 7)) == scan(changes, counts)
}

test "halving the range finds the peak of a curve with many turns" (roots: [i8; 6], first: i8) {
  var changes: List<Integer> = [Integer.from_int(1)]
  for root in roots {
    changes.insert(0, Integer.from_int(0))
    for power in 1..changes.size {
      changes[power - 1] = changes[power - 1].sub(changes[power].mul_int(root))
    }
  }

  counts = Counts { first: min(first, roots[0]), last: max(first, roots[0]) }
  expect find_peak(changes, counts, each(1, 7)) == scan(changes, counts)
}
