// The arithmetic of fingerprints. It's modulo a prime, because modulo 2^64 many regular strings,
// such as Thue-Morse's, collide whatever the multiplier is.

const prime = (1 << 61) - 1

pub type Residue = u64 where it < prime

pub fn plus(a: Residue, b: Residue) -> Residue { (a + b) % prime }

pub fn times(a: Residue, b: Residue) -> Residue { u64(i128(a) * i128(b) % prime) }
