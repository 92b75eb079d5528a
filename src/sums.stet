// Facts about sums, which several proofs use.

pub proof fn sum_of_one_term<T: Exact>(items: [T], at: Int, term: fn(T) -> Int) {
  require 0 <= at < items.size, every i, item in items { i == at or term(item) == 0 }
  claim items.sum(term) == term(items[at])
}

pub proof fn sums_agree<A: Exact, B: Exact>(
  left: [A],
  right: [B],
  of_left: fn(A) -> Int,
  of_right: fn(B) -> Int,
) {
  require left.size == right.size, every i, item in left { of_left(item) == of_right(right[i]) }
  claim left.sum(of_left) == right.sum(of_right)
}
