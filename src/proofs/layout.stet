// What it means for a tree's nodes to lay out a parse, and what follows from that. These are only
// for proofs, and are never compiled.
import ../example { Node, Tree }
import ../spec/meaning {
  Parse, is_in_preorder, leaves, nested, nested_children, preorder, stands_for,
}
import ./listing {
  child_is_listed, child_position, children_are_in_order, children_of, each_leaf_is_a_token,
  listing_has_the_leaves, no_child_is_shared, own_token, tokens_before,
}

pub spec fn lays_out(tree: Tree, root: Parse) -> Bool {
  listing = preorder(root)
  tree.nodes.size == listing.size and every at, node in tree.nodes {
    describes(node, listing, at) and node.children.size == children_of(listing[at]).size
  }
}

// The node is right for the parse at this position, though it may lack its last children.
pub spec fn describes(node: Node, listing: [Parse], at: Int) -> Bool {
  parse = listing.get(at) else return false
  stands_for(parse, node.symbol)
    and (if parse is :branch(branch) {
      node.alternative is some(number) and number == branch.alternative
    } else {
      node.alternative is none
    })
    and node.span.start == tokens_before(listing, at)
    and node.span.end == node.span.start + leaves(parse).size
    and node.children.size <= children_of(parse).size
    and every k, child in node.children { child == child_position(listing, at, k) }
}

// Each node has just those of its children that have been written.
pub spec fn is_laid_out_so_far(nodes: [Node], root: Parse) -> Bool {
  listing = preorder(root)
  nodes.size <= listing.size and every at, node in nodes {
    describes(node, listing, at) and every k in 0..children_of(listing[at]).size {
      (k < node.children.size) == (child_position(listing, at, k) < nodes.size)
    }
  }
}

pub spec fn adds_child(before: [Node], after: [Node], parent: Int) -> Bool {
  after.size == before.size + 1
    and after[before.size].children.size == 0
    and every at, node in before {
      after[at].symbol == node.symbol
        and after[at].alternative == node.alternative
        and after[at].span == node.span
        and after[at].children.size == node.children.size + (if at == parent { 1 } else { 0 })
        and every k, child in after[at].children {
          child == if k < node.children.size { node.children[k] } else { before.size }
        }
    }
}

pub proof fn next_child_is_laid_out(
  root: Parse,
  before: [Node],
  after: [Node],
  parent: Int,
  k: Int,
) {
  spec listing = preorder(root)

  require is_laid_out_so_far(before, root), adds_child(before, after, parent)
  require 0 <= parent < before.size, 0 <= k < children_of(listing[parent]).size
  require child_position(listing, parent, k) == before.size
  require describes(after[before.size], listing, before.size)

  claim is_laid_out_so_far(after, root)

  prove every at in 0..before.size {
    every j in 0..children_of(listing[at]).size {
      if child_position(listing, at, j) == before.size { at == parent and j == k }
    }
  } by {
    if at < parent { no_child_is_shared(root, at, j, parent, k) }
    if at > parent { no_child_is_shared(root, parent, k, at, j) }
  }

  if k > 0 { children_are_in_order(listing, parent, k - 1, k) }
}

pub proof fn all_is_laid_out(tree: Tree, root: Parse) {
  require is_laid_out_so_far(tree.nodes, root), tree.nodes.size == preorder(root).size
  claim lays_out(tree, root)

  prove every at, node in tree.nodes {
    node.children.size == children_of(preorder(root)[at]).size
  } by {
    child_is_listed(root, at, node.children.size)
  }
}

pub spec fn token_of(node: Node) -> [Text] {
  if node.symbol is :token(text) { [text] } else { [] }
}

pub proof fn layout_reads_back(tree: Tree, root: Parse) {
  require lays_out(tree, root)
  claim nested(tree, 0) == root and is_in_preorder(tree)
  claim tree.nodes.flat_map(node => token_of(node)) == leaves(root)

  prove every at in 0..tree.nodes.size { nested(tree, at) == preorder(root)[at] } by {
    node_reads_back(tree, root, at)
  }

  prove every at, node in tree.nodes {
    node.span.start == preorder(root)[..at].count(parse => parse is :leaf(_))
  } by {
    each_leaf_is_a_token(preorder(root)[..at])
  }

  flat_map_same(tree.nodes, node => token_of(node), preorder(root), parse => own_token(parse))
  listing_has_the_leaves([root])
}

proof fn node_reads_back(tree: Tree, root: Parse, at: Int) {
  require lays_out(tree, root), 0 <= at < tree.nodes.size
  decreases (tree.nodes.size - at, 1, 0)
  claim nested(tree, at) == preorder(root)[at]

  children_read_back(tree, root, at, tree.nodes[at].children.size)
}

proof fn children_read_back(tree: Tree, root: Parse, at: Int, count: Int) {
  require lays_out(tree, root),
    0 <= at < tree.nodes.size,
    0 <= count <= tree.nodes[at].children.size
  decreases (tree.nodes.size - at, 0, count)
  claim nested_children(tree, at, count) == children_of(preorder(root)[at])[..count]

  if count > 0 {
    children_read_back(tree, root, at, count - 1)
    child_is_listed(root, at, count - 1)

    // The induction goes from the end of the list, since each child comes after its parent.
    node_reads_back(tree, root, tree.nodes[at].children[count - 1])
  }
}

// A node's children lay out its parse's, and each starts where the one before it ends.
pub proof fn children_tile(tree: Tree, root: Parse, at: Int) {
  require lays_out(tree, root), 0 <= at < tree.nodes.size

  spec node = tree.nodes[at]

  claim every k in 0..node.children.size { has_child_in_place(tree, root, at, k) }

  prove every k in 0..node.children.size { has_child_in_place(tree, root, at, k) } by {
    if k > 0 { child_is_listed(root, at, k - 1) }
    child_is_listed(root, at, k)
  }
}

spec fn has_child_in_place(tree: Tree, root: Parse, at: Int, k: Int) -> Bool {
  node = tree.nodes.get(at) else return false
  parse = preorder(root).get(at) else return false
  position = node.children.get(k) else return false
  child = tree.nodes.get(position) else return false
  at < position
    and preorder(root).get(position) == children_of(parse).get(k)
    and (if k == 0 {
      child.span.start == node.span.start
    } else {
      tree.nodes.get(node.children[k - 1]) is some(previous)
        and child.span.start == previous.span.end
    })
    and (k + 1 < node.children.size or child.span.end == node.span.end)
}
