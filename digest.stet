// Tells two sources apart in constant time, so that mapping needn't compare two long texts.

import sha256 { sha256 }

// A SHA-256, since someone could write two texts that share a weaker hash. It's kept as words,
// because comparing an array of bytes made a loop that maps positions take twice as long.
pub type Digest = (u64, u64, u64, u64)

pub fn digest_of(source: Str) -> Digest {
  hash = sha256(source)
  (word_at(hash, 0), word_at(hash, 8), word_at(hash, 16), word_at(hash, 24))
}

fn word_at(hash: [u8; 32], at: Size) -> u64 { hash.le64(at) else panic("a hash has four words") }
