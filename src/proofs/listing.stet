// Facts about a *listing*, which is a parse in preorder: where each parse's children are in it, and
// how many tokens come before each. These are only for proofs, and are never compiled.
import ../grammar { Grammar }
import ../spec/meaning { Parse, covers, follows, leaves, preorder }

pub spec fn children_of(parse: Parse) -> [Parse] {
  if parse is :branch(branch) { branch.children } else { [] }
}

pub spec fn listing_of(parses: [Parse]) -> [Parse] { parses.flat_map(parse => preorder(parse)) }

pub spec fn leaves_of(parses: [Parse]) -> [Text] { parses.flat_map(parse => leaves(parse)) }

pub spec fn own_token(parse: Parse) -> [Text] {
  if parse is :leaf(text) { [text] } else { [] }
}

pub spec fn tokens_in(listing: [Parse]) -> [Text] { listing.flat_map(parse => own_token(parse)) }

pub spec fn tokens_before(listing: [Parse], at: Int) -> Int {
  if 0 <= at <= listing.size { tokens_in(listing[..at]).size } else { 0 }
}

// Where the k-th child of the parse at this position is. After the last child, that parse ends.
pub spec fn child_position(listing: [Parse], at: Int, k: Int) -> Int {
  parse = listing.get(at) else return 0
  children = children_of(parse)
  if 0 <= k <= children.size { at + 1 + listing_of(children[..k]).size } else { 0 }
}

// The parses are listed one after another, from this position on.
pub spec fn are_listed_at(listing: [Parse], at: Int, parses: [Parse]) -> Bool {
  end = at + listing_of(parses).size
  0 <= at and end <= listing.size and listing[at..end] == listing_of(parses)
}

pub proof fn listings_join(left: [Parse], right: [Parse]) {
  claim listing_of(left + right) == listing_of(left) + listing_of(right)
  claim leaves_of(left + right) == leaves_of(left) + leaves_of(right)
  claim tokens_in(left + right) == tokens_in(left) + tokens_in(right)
}

pub proof fn each_leaf_is_a_token(listing: [Parse]) {
  claim tokens_in(listing).size == listing.count(parse => parse is :leaf(_))
}

// What's left to list once the first parse has been.
pub spec fn after_first(parses: [Parse]) -> [Parse] {
  if parses.size == 0 { [] } else { children_of(parses[0]) + parses[1..] }
}

// Each induction over a listing takes this step.
pub proof fn listing_starts(parses: [Parse]) {
  require parses.size > 0
  claim listing_of(parses) == [parses[0]] + listing_of(after_first(parses))
  claim leaves_of(parses) == own_token(parses[0]) + leaves_of(after_first(parses))

  listings_join([parses[0]], parses[1..])
  listings_join(children_of(parses[0]), parses[1..])
}

pub proof fn listing_has_the_leaves(parses: [Parse]) {
  decreases listing_of(parses).size
  claim tokens_in(listing_of(parses)) == leaves_of(parses)

  if parses.size > 0 {
    listing_starts(parses)
    listing_has_the_leaves(after_first(parses))
  }
}

pub proof fn each_is_listed_whole(parses: [Parse], at: Int) {
  spec listing = listing_of(parses)

  require 0 <= at < listing.size
  decreases at

  claim are_listed_at(listing, at + 1, children_of(listing[at]))

  listing_starts(parses)
  if at > 0 { each_is_listed_whole(after_first(parses), at - 1) }
}

pub proof fn each_follows(grammar: Grammar, parses: [Parse], at: Int) {
  require 0 <= at < listing_of(parses).size, every parse in parses { follows(grammar, parse) }
  decreases at
  claim follows(grammar, listing_of(parses)[at])

  listing_starts(parses)
  if at > 0 { each_follows(grammar, after_first(parses), at - 1) }
}

pub proof fn listed_parses_have_their_tokens(listing: [Parse], at: Int, parses: [Parse]) {
  spec start = tokens_before(listing, at)
  spec end = tokens_before(listing, at + listing_of(parses).size)

  require are_listed_at(listing, at, parses)

  claim start + leaves_of(parses).size == end
    and end <= tokens_in(listing).size
    and tokens_in(listing)[start..end] == leaves_of(parses)

  next = at + listing_of(parses).size
  listing_has_the_leaves(parses)
  prove listing == listing[..next] + listing[next..]
}

pub proof fn children_are_in_order(listing: [Parse], at: Int, k: Int, later: Int) {
  require 0 <= at < listing.size, 0 <= k <= later <= children_of(listing[at]).size
  claim child_position(listing, at, later)
    == child_position(listing, at, k) + listing_of(children_of(listing[at])[k..later]).size

  claim if k < later {
    child_position(listing, at, k) < child_position(listing, at, later)
  }
}

pub proof fn child_is_listed(root: Parse, at: Int, k: Int) {
  spec listing = preorder(root)
  spec children = children_of(listing[at])
  spec position = child_position(listing, at, k)

  require 0 <= at < listing.size, 0 <= k <= children.size

  claim are_listed_at(listing, at + 1, children[..k])
  claim tokens_before(listing, position)
      == tokens_before(listing, at) + leaves_of(children[..k]).size
    or listing[at] is :leaf(_)
  claim if k < children.size { position < listing.size and listing[position] == children[k] }

  prove listing_of([root]) == listing
  each_is_listed_whole([root], at)
  listed_parses_have_their_tokens(listing, at + 1, children[..k])
}

// A parse that's listed between another and its k-th child is inside an earlier child.
pub proof fn no_child_is_shared(root: Parse, outer: Int, k: Int, inner: Int, j: Int) {
  spec listing = preorder(root)

  require 0 <= outer < inner < listing.size, inner < child_position(listing, outer, k)
  require 0 <= j < children_of(listing[inner]).size

  claim child_position(listing, inner, j) < child_position(listing, outer, k)

  child_is_listed(root, outer, k)
  each_is_listed_whole(children_of(listing[outer])[..k], inner - outer - 1)
  children_are_in_order(listing, inner, j, children_of(listing[inner]).size)
}

pub proof fn each_has_its_tokens(root: Parse, at: Int) {
  spec listing = preorder(root)
  spec start = tokens_before(listing, at)

  require 0 <= at < listing.size

  claim covers(listing[at], leaves(root), start, start + leaves(listing[at]).size)

  each_is_listed_whole([root], at)
  listing_has_the_leaves([root])
  listed_parses_have_their_tokens(listing, at, [listing[at]])
}
