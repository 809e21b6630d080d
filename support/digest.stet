// Sums up a program's answers in one number, so that two builds can be compared.

// Returns a digest with one more number in it. An empty digest is 0.
pub fn mixed(digest: Int, n: Int) -> Int { digest *% 1_000_003 +% n }
