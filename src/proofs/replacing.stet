// Why a node that stands with one alternative stands with a twin that's no stricter.
part of limits

spec fn Rulebook.is_paired(self, long: Prefix, short: Int) -> Bool {
  @shorts.get(long) is some(shorts) and shorts.has(short)
}

pub spec fn Rulebook.are_all_shorts(self, all: Set<(Size, Int)>) -> Bool {
  every long, shorts in @shorts {
    every short in shorts { all.has((long.rule, short)) }
  }
}

// Each short that's paired with one of the twin's first `count` prefixes is with the original's.
spec fn Rulebook.pairs_no_more(self, rule: Size, twin: Size, original: Size, count: Int) -> Bool {
  every long, shorts in @shorts {
    if long.rule == rule and long.alternative == twin and long.size < count {
      every short in shorts { @is_paired(Prefix { ..long, alternative: original }, short) }
    }
  }
}

pub spec fn Rulebook.asks_no_more_of(self, rule: Size, twin: Size, original: Size) -> Bool {
  @has(rule, twin)
    and (@precedences.get((rule, twin)) is none
      or @precedences.get((rule, twin)) == @precedences.get((rule, original)))
    and @pairs_no_more(rule, twin, original, @shapes[rule][twin].size)
}

pub spec fn Rulebook.can_replace(self, rule: Size, twin: Size, original: Size) -> Bool {
  @asks_no_more_of(rule, twin, original)
    and every long, shorts in @shorts { long.rule != rule or not shorts.has(twin) }
}

// The first limits ask nothing that the second don't.
pub spec fn Rulebook.are_no_tighter(self, loose: Limits, tight: Limits) -> Bool {
  loose.left_run <= tight.left_run
    and loose.right_run <= tight.right_run
    and if loose.ends is some(long) and @shorts.get(long) is some(shorts) {
      every short in shorts {
        tight.ends is some(other) and other.rule == long.rule and @is_paired(other, short)
      }
    }
}

pub proof fn twin_is_allowed(
  rulebook: Rulebook,
  loose: Limits,
  tight: Limits,
  rule: Size,
  twin: Size,
  original: Size,
) {
  require rule < rulebook.grammar.rules.size

  spec written = rulebook.grammar.rules[rule]

  require twin < written.alternatives.size, original < written.alternatives.size
  require differ_only_in_tokens(written.alternatives[twin], written.alternatives[original])
  require twin == original or rulebook.can_replace(rule, twin, original)
  require rulebook.are_no_tighter(loose, tight), rulebook.allows(tight, rule, original)

  claim rulebook.has(rule, twin) and rulebook.has(rule, original)
  claim rulebook.allows(loose, rule, twin)
  claim every k in 0..written.alternatives[twin].size {
    rulebook.are_no_tighter(
      rulebook.pass_down(loose, Prefix { rule, alternative: twin, size: k + 1 }),
      rulebook.pass_down(tight, Prefix { rule, alternative: original, size: k + 1 }),
    )
  }

  prove rulebook.shapes[rule][twin] == rulebook.shapes[rule][original]
}

spec fn differ_only_in_tokens(one: [Symbol], other: [Symbol]) -> Bool {
  one.size == other.size and every k in 0..one.size {
    one[k] == other[k] or (one[k] is :token(_) and other[k] is :token(_))
  }
}
