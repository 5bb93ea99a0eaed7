// What a forest's positions, blocks and fingerprints stand for.
part of forest

pub spec fn Stretch.end(self) -> Int { @first + @count }

pub spec fn Stretch.covers(self, phrase: Int) -> Bool { @first <= phrase < @end() }

pub spec fn can_be_joined(left: Stretch, right: Stretch) -> Bool {
  left.count * right.count <= 1 << 56 and left.length + right.length <= 1 << 56
}

pub spec fn Forest.members(self, stretch: Stretch) -> [Derivation] {
  if stretch.end() <= @derivations.size { @derivations[stretch.first..stretch.end()] } else { [] }
}

pub spec fn Forest.has_stretch(self, stretch: Stretch) -> Bool {
  stretch.end() <= @derivations.size
    and stretch.scale == scale_of(@multiplier, stretch.length)
    and every phrase in stretch.first..stretch.end() {
      spelling(@derivations[phrase]).size == stretch.length
    }
}

pub spec fn Forest.extends(self, earlier: Forest) -> Bool {
  @multiplier == earlier.multiplier and earlier.derivations.is_prefix_of(@derivations)
}

// The stretch is all that has been added since.
pub spec fn Forest.has_newest(self, earlier: Forest, stretch: Stretch) -> Bool {
  @has_stretch(stretch)
    and stretch.first == earlier.derivations.size
    and stretch.end() == @derivations.size
}

// Each of `lefts` joined to each of `rights`, in a block's order.
pub spec fn product_of(
  production: ProductionId,
  lefts: [Derivation],
  rights: [Derivation],
) -> [Derivation] {
  claim result.size == lefts.size * rights.size

  range_list(0, lefts.size * rights.size)
    .map(at => joined(production, lefts[at / rights.size], rights[at % rights.size]))
}

pub proof fn product_has_pair(
  production: ProductionId,
  lefts: [Derivation],
  rights: [Derivation],
  i: Int,
  j: Int,
) {
  require 0 <= i < lefts.size, 0 <= j < rights.size
  claim 0 <= i * rights.size + j < lefts.size * rights.size
  claim product_of(production, lefts, rights)[i * rights.size + j]
    == joined(production, lefts[i], rights[j])
}

spec fn are_consecutive(blocks: [Block], size: Int) -> Bool {
  if blocks.size == 0 { return size == 0 }
  blocks[0].phrases.first == 0
    and blocks[blocks.size - 1].phrases.end() == size
    and every at in 1..blocks.size { blocks[at].phrases.first == blocks[at - 1].phrases.end() }
}

spec fn Block.explains(self, derivations: [Derivation]) -> Bool {
  @phrases.end() <= derivations.size
    and every phrase in @phrases.first..@phrases.end() { @explains_phrase(derivations, phrase) }
}

spec fn Block.explains_phrase(self, derivations: [Derivation], phrase: Int) -> Bool {
  if not @phrases.first <= phrase < derivations.size { return false }
  spelling(derivations[phrase]).size == @phrases.length and match @source {
    :leaf(leaf) => derivations[phrase] == :nothing(leaf) or derivations[phrase] == :token(leaf)
    :product(product) => {
      left = product.left.first + (phrase - @phrases.first) / product.right.count
      right = product.right.first + (phrase - @phrases.first) % product.right.count
      0 <= left < phrase
        and 0 <= right < phrase
        and derivations[phrase] == joined(product.production, derivations[left], derivations[right])
    }
  }
}

// The tokens of a stack of phrases, from its top down.
spec fn Forest.stacked_spelling(self, stack: [Phrase]) -> [PartId] {
  top = stack.last() else return []
  derivation = @derivations.get(top) else return []
  spelling(derivation) + @stacked_spelling(stack[..stack.size - 1])
}

spec fn fingerprint_of(multiplier: Residue, tokens: [PartId]) -> Residue {
  last = tokens.last() else return 0
  plus(
    times(fingerprint_of(multiplier, tokens[..tokens.size - 1]), multiplier),
    times(u64(Int(last)), multiplier),
  )
}

spec fn scale_of(multiplier: Residue, length: Int) -> Residue {
  if length <= 0 { 1 } else { times(scale_of(multiplier, length - 1), multiplier) }
}

spec fn are_fingerprints(
  multiplier: Residue,
  fingerprints: [Residue],
  derivations: [Derivation],
) -> Bool {
  fingerprints.size <= derivations.size and every at, fingerprint in fingerprints {
    fingerprint == fingerprint_of(multiplier, spelling(derivations[at]))
  }
}

// A string's fingerprint doesn't depend on where it was joined.
proof fn fingerprints_join(multiplier: Residue, left: [PartId], right: [PartId]) {
  decreases right.size
  claim fingerprint_of(multiplier, left + right) == plus(
    times(fingerprint_of(multiplier, left), scale_of(multiplier, right.size)),
    fingerprint_of(multiplier, right),
  )

  if right.last() is some(last) {
    rest = right[..right.size - 1]
    fingerprints_join(multiplier, left, rest)
  }
}

proof fn scales_multiply(multiplier: Residue, left: Int, right: Int) {
  require left >= 0, right >= 0
  decreases right
  claim scale_of(multiplier, left + right)
    == times(scale_of(multiplier, left), scale_of(multiplier, right))

  if right > 0 { scales_multiply(multiplier, left, right - 1) }
}
