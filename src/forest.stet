// Stores phrases. A phrase is a string of tokens together with one way that a part derives it.
//
// Phrases are made a block at a time, by joining every phrase of one stretch to every phrase of
// another. So a phrase's position says what it was made from, and only its fingerprint is stored,
// however long it is.
import ./binary { BinaryGrammar, PartId, ProductionId, Use }
import ./budget { Budget, OutOfBudget }
import ./example { Node, Span, Tree }
import ./proofs/derivation {
  Derivation, beside, derives, joined, leaf_derivation, part_of, spelling,
}
import ./proofs/layout {
  adds_child, all_is_laid_out, describes, is_laid_out_so_far, lays_out, next_child_is_laid_out,
}
import ./proofs/listing {
  are_listed_at, child_position, children_are_in_order, children_of,
  listed_parses_have_their_tokens, listing_has_the_leaves, listing_of, listing_starts,
  listings_join, own_token, tokens_before,
}
import ./proofs/reading_back { parse_of }
import ./proofs/translation { parses_of, spells_its_leaves }
import ./residue { Residue, plus, times }
import ./spec/meaning { Parse, bytes_of_text, leaves, preorder }

part proofs/forest, proofs/tree

// A phrase's position in its forest.
pub type Phrase = Size

// No stretch is empty, so every batch costs at least a step.
pub type Count = Size where it >= 1

// Consecutive phrases that have the same length.
pub data Stretch {
  first: Phrase,
  count: Count,
  length: Size,
  // The forest's multiplier to the power of `length`.
  scale: Residue,
}

// Returns one stretch for these phrases and the ones that were added right after them.
pub fn Stretch.followed_by(self, next: Stretch) -> Stretch {
  require next.first == @first + @count, next.length == @length

  Stretch { ..self, count: @count + next.count }
}

// Returns a stretch of one phrase, which has to be as long as these.
pub fn Stretch.only(self, phrase: Phrase) -> Stretch { Stretch { ..self, first: phrase, count: 1 } }

type Block { phrases: Stretch, source: Source }
type Source = leaf(PartId) | product(Product)
type Product { production: ProductionId, left: Stretch, right: Stretch }

type Origin = leaf(PartId) | join(Join)
type Join { production: ProductionId, left: Phrase, right: Phrase }

// A fingerprint is a polynomial in `multiplier`, with a term for each token. Equal strings have
// equal fingerprints, but different strings can too.
pub type Forest {
  multiplier: Residue,
  blocks: List<Block>,
  pub readonly fingerprints: List<Residue>,
  // What each phrase stands for.
  pub readonly derivations: ProofOnly<List<Derivation>>,
}
  claim @derivations.size == @fingerprints.size and every phrase, derivation in @derivations {
    @fingerprints[phrase] == fingerprint_of(@multiplier, spelling(derivation))
  }
  claim are_consecutive(@blocks, @fingerprints.size)
  claim every block in @blocks { block.explains(@derivations) }

// The default is a primitive root, so no two lengths have the same scale.
pub fn Forest.new(multiplier: Residue = 0x13c6_ef37_2fe9_4f8e) -> Forest {
  Forest { multiplier, blocks: [], fingerprints: [], derivations: proof_only([]) }
}

// Adds the one phrase of a token, or of `nothing`.
pub fn Forest.add_leaf(edit self, grammar: BinaryGrammar, leaf: PartId) -> Stretch {
  proved require grammar.has_part(leaf)
  claim @extends(old self) and @has_newest(old self, result)
  claim result.count == 1 and result.length == grammar.parts[leaf].leaf_length()
  claim @derivations[result.first] == leaf_derivation(grammar, leaf)

  is_token = grammar.parts[leaf] is :token(_)
  phrases = Stretch {
    first: @fingerprints.size,
    count: 1,
    length: if is_token { 1 } else { 0 },
    scale: if is_token { @multiplier } else { 1 },
  }

  @fingerprints.push(if is_token { times(u64(Int(leaf)), @multiplier) } else { 0 })
  @blocks.push(Block { phrases, source: :leaf(leaf) })
  @derivations = proof_only(@derivations + [leaf_derivation(grammar, leaf)])
  phrases
}

// Adds each phrase of `left` followed by each phrase of `right`.
pub fn Forest.add_product(
  edit self,
  production: ProductionId,
  left: Stretch,
  right: Stretch,
) -> Stretch {
  proved require @has_stretch(left), @has_stretch(right), can_be_joined(left, right)
  claim @extends(old self) and @has_newest(old self, result)
  claim result.count == left.count * right.count and result.length == left.length + right.length
  claim @members(result)
    == product_of(production, (old self).members(left), (old self).members(right))

  spec before = self
  spec made = product_of(production, @members(left), @members(right))
  phrases = Stretch {
    first: @fingerprints.size,
    count: left.count * right.count,
    length: left.length + right.length,
    scale: times(left.scale, right.scale),
  }

  for start in left.first..left.first + left.count {
    invariant @fingerprints.size == phrases.first + (start - left.first) * right.count
    invariant are_fingerprints(@multiplier, @fingerprints, before.derivations + made)

    shifted = times(@fingerprints[start], right.scale)
    for end in right.first..right.first + right.count {
      invariant @fingerprints.size
        == phrases.first + (start - left.first) * right.count + (end - right.first)
      invariant are_fingerprints(@multiplier, @fingerprints, before.derivations + made)

      proof product_has_pair(
        production,
        before.members(left),
        before.members(right),
        start - left.first,
        end - right.first,
      )
      proof fingerprints_join(
        @multiplier,
        spelling(@derivations[start]),
        spelling(@derivations[end]),
      )
      @fingerprints.push(plus(shifted, @fingerprints[end]))
    }
  }

  @blocks.push(Block { phrases, source: :product(Product { production, left, right }) })
  @derivations = proof_only(@derivations + made)
  proof scales_multiply(@multiplier, left.length, right.length)
  phrases
}

// Adds the product that has `phrases` at a use, and `sibling` on the other side.
pub fn Forest.add_beside(edit self, use: Use, phrases: Stretch, sibling: Stretch) -> Stretch {
  proved require @has_stretch(phrases), @has_stretch(sibling), can_be_joined(phrases, sibling)
  proved require phrases.count == 1, sibling.count == 1
  claim @extends(old self) and @has_newest(old self, result)
  claim result.count == 1 and result.length == phrases.length + sibling.length
  claim @derivations[result.first]
    == beside(use, @derivations[phrases.first], @derivations[sibling.first])

  match use.side {
    :left => @add_product(use.production, phrases, sibling)
    :right => @add_product(use.production, sibling, phrases)
  }
}

// Returns the phrase's tokens, in order.
pub fn Forest.spell(self, phrase: Phrase, edit budget: Budget) -> List<PartId> fails OutOfBudget {
  proved require phrase < @fingerprints.size
  claim if succeeds { result == spelling(@derivations[phrase]) }
  claim if succeeds { budget.steps_left < (old budget).steps_left }
  claim budget.steps_left <= (old budget).steps_left

  var tokens = List<PartId>(), pending: List<Phrase> = [phrase]
  while pending.pop() is some(next) {
    invariant every each in pending { each < @fingerprints.size }
    invariant tokens + @stacked_spelling(pending) == spelling(@derivations[phrase])
    decreases budget.steps_left

    budget.spend(1)
    block = @block_of(next)
    if block.phrases.length == 0 { continue }
    match block.origin(next) {
      :leaf(token) => tokens.push(token)
      :join(join) => pending.extend([join.right, join.left])
    }
  }

  tokens
}

// Returns the parse tree of a rule's phrase, in the terms of the author's grammar.
pub fn Forest.tree(self, grammar: BinaryGrammar, phrase: Phrase, edit budget: Budget) -> Tree
    fails OutOfBudget {
  proved require @derivations.get(phrase) is some(derivation)
    and derives(grammar, grammar.start, derivation)

  spec root = parse_of(grammar, @derivations[phrase])

  proved require grammar.parts[grammar.start] is :rule(_), leaves(root).size <= 1 << 56
  claim if succeeds { lays_out(result, root) }
  claim if succeeds {
    spent = (old budget).steps_left - budget.steps_left
    result.nodes.size <= spent and bytes_of_text(result.nodes) <= 32 * spent
  }

  var nodes = List<Node>(), reached: Size = 0
  var pending: List<(Phrase, Size?)> = [(phrase, none)]
  spec var awaited: List<Awaited> = [
    Awaited { parses: [root], parent: none, first_child: 0, position: 0 },
  ]
  proof listing_has_the_leaves([root])
  while pending.pop() is some((next, parent)) {
    invariant awaited.size == pending.size and every at, each in pending {
      @has_parses(grammar, each.0, awaited[at].parses)
        and each.1 == awaited[at].parent
        and (each.1 is not none or each.0 == phrase)
    }

    invariant are_the_rest(awaited, root, nodes.size) and is_laid_out_so_far(nodes, root)
    invariant reached == tokens_before(preorder(root), nodes.size)
    invariant nodes.size <= (old budget).steps_left - budget.steps_left
    invariant bytes_of_text(nodes) <= 32 * ((old budget).steps_left - budget.steps_left)
    decreases budget.steps_left

    spec var top = awaited[awaited.size - 1]
    spec awaited = awaited[..awaited.size - 1]
    proof spells_its_leaves(grammar, part_of(grammar, @derivations[next]), @derivations[next])
    proof listed_parses_have_their_tokens(preorder(root), top.position, top.parses)

    budget.spend(1)
    block = @block_of(next)
    origin = block.origin(next)
    span = Span { start: reached, end: reached + block.phrases.length }

    // A prefix has no node, so what it joins belongs to its own parent.
    var owner = parent
    if node_for(grammar, origin, span) is some(node) {
      match node.symbol {
        :token(text) | :rule(text) => budget.spend_on_text(text)
      }

      spec before = nodes
      owner = add_node(edit nodes, parent, node)
      proof awaited_node_opens(root, top)
      proof awaited_node_is_written(root, top, before, nodes)
      spec top = top.children()
    }

    match origin {
      :leaf(_) => reached = span.end
      :join(join) => {
        pending.extend([(join.right, owner), (join.left, owner)])
        spec left = parses_of(grammar, @derivations[join.left])
        spec right = parses_of(grammar, @derivations[join.right])
        proof awaited_parses_split(root, top, left, right, awaited)
        spec awaited = awaited + [top.past(left, right), top.with_only(left)]
      }
    }
  }

  tree = Tree { nodes }
  proof all_is_laid_out(tree, root)
  tree
}

// Returns the new node's position.
fn add_node(edit nodes: List<Node>, parent: Size?, take node: Node) -> Size {
  proved require (parent else -1) < nodes.size, node.children.size == 0
  claim adds_child(old nodes, nodes, parent else -1)
    and result == (old nodes).size
    and nodes[result] == node

  if parent is some(at) { nodes[at].children.push(nodes.size) }
  nodes.push(node)
  nodes.size - 1
}

// Returns none for a part that isn't one of the author's symbols.
fn node_for(grammar: BinaryGrammar, origin: Origin, span: Span) -> Node? {
  match origin {
    :leaf(leaf) => {
      :token(text) = grammar.parts[leaf] else return none
      Node { symbol: :token(text), alternative: none, span, children: [] }
    }
    :join(join) => {
      production = grammar.productions[join.production]
      :rule(name) = grammar.parts[production.head] else return none
      Node { symbol: :rule(name), alternative: production.alternative, span, children: [] }
    }
  }
}

fn Forest.block_of(self, phrase: Phrase) -> Block {
  proved require phrase < @fingerprints.size
  claim result.phrases.covers(phrase) and result.explains(@derivations)

  @blocks[@blocks.partition_point(block => block.phrases.first <= phrase) - 1]
}

fn Block.origin(self, phrase: Phrase) -> Origin {
  match @source {
    :leaf(leaf) => :leaf(leaf)
    :product(product) => {
      offset = phrase - @phrases.first
      :join(Join {
        production: product.production,
        left: product.left.first + offset / product.right.count,
        right: product.right.first + offset % product.right.count,
      })
    }
  }
}
