// Lemmas about two lists whose items correspond, index by index.

pub proof fn counts_agree<A: Exact, B: Exact>(a: [A], b: [B], f: fn(A) -> Bool, g: fn(B) -> Bool) {
  require a.size == b.size, every at in 0..a.size { f(a[at]) == g(b[at]) }
  claim a.count(f) == b.count(g)
}

pub proof fn count_is_at_most<A: Exact, B: Exact>(
  a: [A],
  b: [B],
  f: fn(A) -> Bool,
  g: fn(B) -> Bool,
) {
  require a.size == b.size, every at in 0..a.size { not f(a[at]) or g(b[at]) }
  claim a.count(f) <= b.count(g)
}

pub proof fn sums_agree<A: Exact, B: Exact>(a: [A], b: [B], f: fn(A) -> Int, g: fn(B) -> Int) {
  require a.size == b.size, every at in 0..a.size { f(a[at]) == g(b[at]) }
  claim a.sum(f) == b.sum(g)
}
