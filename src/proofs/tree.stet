// Why `Forest.tree` writes out the parse that a phrase stands for.
part of forest

// The parses of a pending phrase. They're the children of `parent` from `first_child` on, and their
// nodes will start at `position`.
spec data Awaited { parses: List<Parse>, parent: Size?, first_child: Int, position: Int }

spec fn Awaited.end(self) -> Int { @position + listing_of(@parses).size }

spec fn Awaited.is_in(self, root: Parse) -> Bool {
  listing = preorder(root)
  if not are_listed_at(listing, @position, @parses) { return false }
  parent = @parent else return @position == 0 and @parses == [root]
  parent < @position
    and 0 <= @first_child
    and @first_child + @parses.size <= children_of(listing[parent]).size
    and @parses == children_of(listing[parent])[@first_child..@first_child + @parses.size]
    and @position == child_position(listing, parent, @first_child)
}

// A branch's children, which follow its own node.
spec fn Awaited.children(self) -> Awaited {
  parse = @parses.first() else return self
  Awaited {
    parses: children_of(parse),
    parent: Size.of(@position),
    first_child: 0,
    position: @position + 1,
  }
}

spec fn Awaited.with_only(self, left: [Parse]) -> Awaited { Awaited { ..self, parses: left } }

spec fn Awaited.past(self, left: [Parse], right: [Parse]) -> Awaited {
  Awaited {
    ..self,
    parses: right,
    first_child: @first_child + left.size,
    position: @position + listing_of(left).size,
  }
}

// From the top of the stack down, they're all that's left after the first `written` nodes.
spec fn are_the_rest(awaited: [Awaited], root: Parse, written: Int) -> Bool {
  top = awaited.last() else return written == preorder(root).size
  top.position == written
    and top.is_in(root)
    and are_the_rest(awaited[..awaited.size - 1], root, top.end())
}

spec fn Forest.has_parses(self, grammar: BinaryGrammar, phrase: Phrase, parses: [Parse]) -> Bool {
  derivation = @derivations.get(phrase) else return false
  derives(grammar, part_of(grammar, derivation), derivation)
    and parses_of(grammar, derivation) == parses
}

proof fn awaited_node_is_written(root: Parse, top: Awaited, before: [Node], after: [Node]) {
  require top.is_in(root), top.parses.size == 1, top.position == before.size, before.size <= 1 << 56
  require is_laid_out_so_far(before, root), adds_child(before, after, top.parent else -1)
  require describes(after[before.size], preorder(root), before.size)
  claim is_laid_out_so_far(after, root)

  if top.parent is some(parent) {
    next_child_is_laid_out(root, before, after, parent, top.first_child)
  }
}

proof fn awaited_node_opens(root: Parse, top: Awaited) {
  spec listing = preorder(root)

  require top.is_in(root), top.parses.size == 1, top.position <= 1 << 56

  claim listing.get(top.position) == top.parses[0]
  claim top.children().is_in(root) and top.children().end() == top.end()
  claim tokens_before(listing, top.position + 1)
    == tokens_before(listing, top.position) + own_token(top.parses[0]).size

  listing_starts(top.parses)
}

proof fn awaited_parses_split(
  root: Parse,
  whole: Awaited,
  left: [Parse],
  right: [Parse],
  below: [Awaited],
) {
  require whole.is_in(root), whole.parent is not none, whole.parses == left + right
  require are_the_rest(below, root, whole.end())
  claim are_the_rest(below + [whole.past(left, right), whole.with_only(left)], root, whole.position)

  listings_join(left, right)
  children_are_in_order(
    preorder(root),
    whole.parent else 0,
    whole.first_child,
    whole.first_child + left.size,
  )
  prove are_the_rest(below + [whole.past(left, right)], root, whole.with_only(left).end())
}
