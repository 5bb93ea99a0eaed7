// Compares what's declared of an alternative and of its *twin*, for likeness.stet. A twin is in the
// same rule as its *original*, and has the same symbols, but with a group's first token in place of
// each that's passed over.
//
// This is a part of limits.stet so that a rulebook's tables can stay private.
part of limits

// Whether `twin` has no level or pair that `original` lacks, apart from pairs that it's the short
// of. It takes a lookup for each symbol, and at most one more for each pair of the original's.
pub fn Rulebook.is_no_stricter(self, rule: Size, twin: Size, original: Size) -> Bool {
  proved require @has(rule, twin)
  claim if result { @asks_no_more_of(rule, twin, original) }
  claim never panics

  if @precedences.get((rule, twin)) is some(own) and @precedences.get((rule, original)) != own {
    return false
  }

  for size in 0..@shapes[rule][twin].size {
    shorts = @shorts.get(Prefix { rule, alternative: twin, size }) else continue
    others = @shorts.get(Prefix { rule, alternative: original, size }) else return false
    if not shorts.all(short => others.has(short)) { return false }
  }

  true
}

// The number of shorts that are paired with this prefix of a long.
pub fn Rulebook.pair_count(self, prefix: Prefix) -> Size {
  if @shorts.get(prefix) is some(shorts) { shorts.size } else { 0 }
}

// Returns the short of each pair, by rule and alternative.
pub fn Rulebook.all_shorts(self) -> Set<(Size, Int)> {
  claim @are_all_shorts(result)

  var all = Set<(Size, Int)>()
  for long, shorts in @shorts {
    for short in shorts { all.add((long.rule, short)) }
  }

  all
}
