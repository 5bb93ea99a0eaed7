// Why two parses of one input stay in step until they part: as long as they make the same choices,
// each position in preorder holds the same symbol over the same tokens. These are only for proofs.
import ../example { Example, Fork, Tree }
import ../grammar { Grammar, is_valid }
import ../spec/meaning {
  Parse, follows, is_in_preorder, is_parse_of, leaves, make_same_choice, nested, preorder,
}
import ./layout { children_tile, lays_out }
import ./listing {
  after_first, child_is_listed, child_position, children_of, each_follows, listing_of,
  listing_starts, listings_join, tokens_before,
}

// They're of one symbol, and have the same number of tokens.
pub spec fn correspond(one: Parse, other: Parse) -> Bool {
  leaves(one).size == leaves(other).size and match one {
    :leaf(_) => one == other
    :branch(first) => other is :branch(second) and first.rule == second.rule
  }
}

spec fn correspond_pairwise(ones: [Parse], others: [Parse]) -> Bool {
  ones.size == others.size and every k in 0..ones.size { correspond(ones[k], others[k]) }
}

pub spec fn agree_before(first: [Parse], second: [Parse], at: Int) -> Bool {
  0 <= at <= min(first.size, second.size)
    and every earlier in 0..at { make_same_choice(first[earlier], second[earlier]) }
}

pub spec fn are_in_step_at(first: [Parse], second: [Parse], at: Int) -> Bool {
  0 <= at < min(first.size, second.size)
    and correspond(first[at], second[at])
    and tokens_before(first, at) == tokens_before(second, at)
}

pub spec fn parse_one_input(grammar: Grammar, one: Parse, other: Parse) -> Bool {
  is_valid(grammar)
    and is_parse_of(grammar, leaves(one), one)
    and is_parse_of(grammar, leaves(one), other)
}

// As long as two parses agree they're in step, and if they agree to the end they're the same.
pub spec fn stay_in_step(one: Parse, other: Parse) -> Bool {
  every at in 0..=preorder(one).size {
    if agree_before(preorder(one), preorder(other), at) {
      if at == preorder(one).size {
        one == other
      } else {
        are_in_step_at(preorder(one), preorder(other), at)
      }
    }
  }
}

pub spec fn is_first_fork(fork: Fork, first: [Parse], second: [Parse]) -> Bool {
  agree_before(first, second, fork.node)
    and are_in_step_at(first, second, fork.node)
    and not make_same_choice(first[fork.node], second[fork.node])
    and fork.span.start == tokens_before(first, fork.node)
    and fork.span.end == fork.span.start + leaves(first[fork.node]).size
    and first[fork.node] is :branch(branch)
    and branch.rule == fork.rule
}

// All that the search proves of an example.
pub spec fn is_well_made(grammar: Grammar, example: Example) -> Bool {
  one = nested(example.first, 0)
  other = nested(example.second, 0)
  parse_one_input(grammar, one, other)
    and example.tokens == leaves(one)
    and lays_out(example.first, one)
    and is_in_preorder(example.first)
    and lays_out(example.second, other)
    and is_in_preorder(example.second)
    and is_first_fork(example.fork, preorder(one), preorder(other))
}

pub proof fn parses_stay_in_step(grammar: Grammar, one: Parse, other: Parse) {
  require parse_one_input(grammar, one, other)
  claim stay_in_step(one, other)

  prove every at in 0..=preorder(one).size {
    if agree_before(preorder(one), preorder(other), at) {
      if at == preorder(one).size {
        one == other
      } else {
        are_in_step_at(preorder(one), preorder(other), at)
      }
    }
  } by {
    listings_stay_in_step(grammar, [one], [other], at)
  }
}

proof fn listings_stay_in_step(grammar: Grammar, ones: [Parse], others: [Parse], at: Int) {
  spec first = listing_of(ones)
  spec second = listing_of(others)

  require is_valid(grammar), correspond_pairwise(ones, others), agree_before(first, second, at)
  require (every parse in ones { follows(grammar, parse) }),
    every parse in others { follows(grammar, parse) }
  decreases at

  claim if at == min(first.size, second.size) {
    ones == others
  } else {
    are_in_step_at(first, second, at)
  }

  if ones.size > 0 {
    listing_starts(ones)
    listing_starts(others)
    if at > 0 {
      children_correspond(grammar, ones[0], others[0])
      listings_stay_in_step(grammar, after_first(ones), after_first(others), at - 1)
      listings_join([ones[0]], listing_of(after_first(ones))[..at - 1])
      listings_join([others[0]], listing_of(after_first(others))[..at - 1])
    }
  }
}

// No two rules have one name, so a name and an alternative decide the children's symbols.
proof fn children_correspond(grammar: Grammar, one: Parse, other: Parse) {
  require is_valid(grammar),
    follows(grammar, one),
    follows(grammar, other),
    make_same_choice(one, other)
  claim correspond_pairwise(children_of(one), children_of(other))
}

// Two nodes that are in step give their children the same spans just if they give them the same
// numbers of tokens.
pub proof fn spans_show_the_choice(first: Tree, one: Parse, second: Tree, other: Parse, at: Int) {
  require lays_out(first, one),
    lays_out(second, other),
    are_in_step_at(preorder(one), preorder(other), at)

  spec ones = first.nodes[at].children
  spec others = second.nodes[at].children

  claim (every child in ones { child < first.nodes.size })
    and (every child in others { child < second.nodes.size })
    and make_same_choice(preorder(one)[at], preorder(other)[at])
      == (first.nodes[at].alternative == second.nodes[at].alternative
        and ones.size == others.size
        and every k in 0..ones.size { first.nodes[ones[k]].span == second.nodes[others[k]].span })

  children_tile(first, one, at)
  children_tile(second, other, at)
  if make_same_choice(preorder(one)[at], preorder(other)[at]) {
    prove every k in 0..ones.size { first.nodes[ones[k]].span == second.nodes[others[k]].span }
  }
}

// If the parses agree up to a child, the children before it are the same, and so are their sizes.
pub proof fn children_start_together(grammar: Grammar, one: Parse, other: Parse, at: Int, k: Int) {
  spec first = preorder(one)
  spec second = preorder(other)

  require parse_one_input(grammar, one, other),
    0 <= at < first.size,
    0 <= k < children_of(first[at]).size
  require agree_before(first, second, child_position(first, at, k))

  claim child_position(first, at, k) == child_position(second, at, k)

  each_follows(grammar, [one], at)
  each_follows(grammar, [other], at)
  children_correspond(grammar, first[at], second[at])
  child_is_listed(one, at, k)
  child_is_listed(other, at, k)
  ones = children_of(first[at])[..k]
  others = children_of(second[at])[..k]
  listings_stay_in_step(grammar, ones, others, min(listing_of(ones).size, listing_of(others).size))
}
