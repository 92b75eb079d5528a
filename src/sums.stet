// Facts about sums, which several proofs use.

pub proof fn sum_of_one_term<T: Exact>(items: [T], at: Int, term: fn(T) -> Int) {
  require 0 <= at < items.size, every i, item in items { i == at or term(item) == 0 }
  claim items.sum(term) == term(items[at])
}

pub proof fn sums_agree<A: Exact, B: Exact>(
  left: [A],
  right: [B],
  of_left: fn(A) -> Int,
  of_right: fn(B) -> Int,
) {
  require left.size == right.size, every i, item in left { of_left(item) == of_right(right[i]) }
  claim left.sum(of_left) == right.sum(of_right)
}

pub spec fn term_of(found: Int?, term: fn(Int) -> Int) -> Int {
  if found is some(one) { term(one) } else { 0 }
}

// A sum over some different positions is the sum over all of them, with the others left out.
pub proof fn sum_of_distinct(picked: [Int?], count: Int, term: fn(Int) -> Int) {
  require every first, found in picked {
    every second in 0..first { found is none or found != picked[second] }
  }

  require every found in picked {
    if found is some(one) { 0 <= one < count }
  }

  claim picked.sum(found => term_of(found, term))
    == range_list(0, count).sum(one => if picked.has(one) { term(one) } else { 0 })

  if picked.size > 0 {
    rest = picked[..picked.size - 1]
    sum_of_distinct(rest, count, term)
    if picked[picked.size - 1] is some(last) {
      sum_differs_at(
        range_list(0, count),
        last,
        one => if picked.has(one) { term(one) } else { 0 },
        one => if rest.has(one) { term(one) } else { 0 },
      )
    }
  }
}

// If no term is larger and the sum is no smaller, every term is the same.
pub proof fn terms_agree<T: Exact>(
  low: [T],
  high: [T],
  of_low: fn(T) -> Int,
  of_high: fn(T) -> Int,
) {
  require low.size == high.size, every i, one in low { of_low(one) <= of_high(high[i]) }
  claim low.sum(of_low) <= high.sum(of_high)
  claim if low.sum(of_low) == high.sum(of_high) {
    every i, one in low { of_low(one) == of_high(high[i]) }
  }

  if low.size > 0 {
    terms_agree(low[..low.size - 1], high[..high.size - 1], of_low, of_high)
  }
}

pub proof fn sums_compare<A: Exact, B: Exact>(
  left: [A],
  right: [B],
  of_left: fn(A) -> Int,
  of_right: fn(B) -> Int,
) {
  require left.size == right.size, every i, item in left { of_left(item) <= of_right(right[i]) }
  claim left.sum(of_left) <= right.sum(of_right)
}
