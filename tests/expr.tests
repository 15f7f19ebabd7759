// The proofs start from an Expr, so these cover the calls that make one.

import shapes { Expr, bind, bool, call, custom, float, int, list, name, null, text }

test "a literal holds just the value that it was given" (flag: Bool, whole: Int, number: F64) {
  expect null() == :literal(:null)
  expect bool(flag) == :literal(:bool(flag))
  expect int(whole) == :literal(:int(whole))
  expect float(number) is :literal(:float(kept)) and kept.value().bits() == number.bits()
}

fn expect_kept(word: Str, other: Str, items: [Expr]) {
  expect text(word) == :literal(:text(word))
  expect custom(word, other) == :literal(:custom(word, other))
  expect name(word) == :name(word)
  expect list(items) == :list(items)
  expect call(word, items) == :call(word, items)
  expect bind(word, list(items)) == :bind(word, :list(items))
}

test "a tree holds just the parts that it was given" (word: Text, other: Text, items: List<Expr>) {
  expect_kept(word, other, items)
}

test "spellings aren't trimmed, shortened or changed in case" {
  spellings: List<Text> = ["", " Padded\n", "e\u{301}\u{0}", "long".repeat(20_000)]
  expect_kept(spellings[each(0..spellings.size)], spellings[each(0..spellings.size)], [])
}
