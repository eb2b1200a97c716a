// Facts about sums that the proofs use. Nothing here runs.

// Two lists add up to the same if each term of one equals the term at its place in the other.
pub proof fn term_by_term<A: Exact, B: Exact>(a: [A], b: [B], f: fn(A) -> Int, g: fn(B) -> Int) {
  require a.size == b.size and every i in 0..a.size { f(a[i]) == g(b[i]) }
  claim a.sum(f) == b.sum(g)

  if a.size > 0 { term_by_term(a[..a.size - 1], b[..b.size - 1], f, g) }
}
