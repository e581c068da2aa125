// Programs that the tests in several files use.

pub const average = """
  fn main() / var total, count / push 12; store total / load total; load count; divide; ret
  """

pub const counted = """
  global calls / fn f(n) / var k / load calls; push 1; add; store calls
  load k; load n; add; store k / load k; push 0; divide; ret
  fn main() / push 100; push 8; call f; add; print / load calls; ret
  """

pub const kept_in_global = """
  global keep / fn f() / var x / address x; store keep / push 0; print / load keep; read; ret
  fn main() / call f; ret
  """
