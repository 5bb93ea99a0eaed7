// A plain model of declarations. It builds real trees from the leaves up, and tests each against
// the definitions in README.md. It calls nothing of the package's.
import ambiguity { Declarations, Grammar, Grouping, Symbol, Tree }

// A token's alternative is -1.
data Parse { symbol: Symbol, alternative: Int, children: List<Frozen<Parse>> }

type Choice = (Symbol, Int)

pub data Model { grammar: Grammar, declarations: Declarations }

pub fn Model.stands(self, tree: Tree) -> Bool {
  every at in 0..tree.nodes.size { not @rules_out(parse_at(tree, at)) }
}

fn parse_at(tree: Tree, at: Size) -> Parse {
  node = tree.nodes[at]
  children = node.children.map(child => Frozen.of(parse_at(tree, child)))
  Parse { symbol: node.symbol, alternative: node.alternative else -1, children }
}

fn Parse.choice(self) -> Choice { (@symbol, @alternative) }

fn Parse.tokens(self) -> List<Text> {
  if @symbol is :token(text) { [text] } else { @children.flat_map(child => child.tokens()) }
}

fn Parse.left_run(self) -> List<Choice> {
  if @children.size < 2 or @children[0].symbol != @symbol { return [] }
  [@choice()] + @children[0].left_run()
}

fn Parse.right_run(self) -> List<Choice> {
  if @children.size < 2 or @children[@children.size - 1].symbol != @symbol { return [] }
  [@choice()] + @children[@children.size - 1].right_run()
}

// The node, its last child, and so on down.
fn Parse.right_edge(self) -> List<Choice> {
  last = @children.last() else return [@choice()]
  [@choice()] + last.right_edge()
}

// Whether this node rules out any tree that it's in.
fn Model.rules_out(self, node: Parse) -> Bool { @breaks_level(node) or @breaks_pair(node) }

fn Model.level_of(self, choice: Choice) -> Size? {
  @declarations.levels.find_where(
    level => choice.0 == :rule(level.rule) and level.alternatives.has(choice.1)
  )
}

fn Model.breaks_level(self, node: Parse) -> Bool {
  own = @level_of(node.choice()) else return false
  (first, last) = (node.children[0], node.children[node.children.size - 1])
  (first.symbol == node.symbol and @clashes(own, first.right_run(), :left))
    or (last.symbol == node.symbol and @clashes(own, last.left_run(), :right))
}

fn Model.clashes(self, own: Size, run: [Choice], unless: Grouping) -> Bool {
  run
    .filter_map(choice => @level_of(choice))
    .any(other => other < own or (other == own and @declarations.levels[own].grouping != unless))
}

fn Model.breaks_pair(self, node: Parse) -> Bool {
  @declarations.pairs.any(pair => {
    if node.choice() != (:rule(pair.rule), pair.long) { return false }
    rule = @grammar.rules.first_where(each => each.name == pair.rule) else panic("it's defined")
    child = node.children[rule.alternatives[pair.short].size - 1]
    child.right_edge().has((node.symbol, pair.short))
  })
}

// All that a larger tree can tell about one of its nodes. Two trees of each kind, for each rule and
// string, are enough to show any ambiguity, so a cycle comes to an end.
data Kind { left_run: Set<Choice>, right_run: Set<Choice>, right_edge: Set<Choice> }

fn Parse.kind(self) -> Kind {
  Kind {
    left_run: Set.of(@left_run()),
    right_run: Set.of(@right_run()),
    right_edge: Set.of(@right_edge()),
  }
}

// The standing trees of each rule and length.
type Parses = Map<(Text, Int), List<Frozen<Parse>>>

// The model looked at inputs of up to `length` tokens, and these have two standing trees.
pub data Survey { length: Size, ambiguous: List<List<Text>> }

// Stops at the first length that has an ambiguous input, or before one that it can't afford.
pub fn Model.survey(self, max_length: Size, max_tries: Size) -> Survey? {
  var parses = Parses(), found: Survey? = none, tries_left: Int = max_tries
  for length in 0..=max_length {
    @add_length(length, edit parses, edit tries_left) catch TooMany(_) { break }
    by_input = parses[(@grammar.start, length)].group_by(parse => parse.tokens())
    ambiguous = by_input.keys().filter(input => by_input[input].size > 1)
    found = Survey { length, ambiguous }
    if not ambiguous.is_empty() { break }
  }

  found
}

data TooMany {}

// A rule's trees can depend on others of the same length, so this repeats until none is new.
fn Model.add_length(self, length: Int, edit parses: Parses, edit tries_left: Int) {
  for rule in @grammar.rules { parses[(rule.name, length)] = [] }

  var kept = Map<(Text, List<Text>), List<Parse>>(), has_grown = true
  while has_grown {
    has_grown = false
    for rule in @grammar.rules {
      for alternative, symbols in rule.alternatives {
        for children in rows(symbols, length, parses, edit tries_left) {
          parse = Parse { symbol: :rule(rule.name), alternative, children }
          edit rivals = kept.get_or_insert((rule.name, parse.tokens()), [])
          if rivals.has(parse) or @rules_out(parse) { continue }
          if rivals.count(rival => rival.kind() == parse.kind()) == 2 { continue }
          rivals.push(parse)
          parses[(rule.name, length)].push(Frozen.of(parse))
          has_grown = true
        }
      }
    }
  }
}

// Returns each way to give the symbols trees that have this many tokens together.
fn rows(
  symbols: [Symbol],
  length: Int,
  parses: Parses,
  edit tries_left: Int,
) -> List<List<Frozen<Parse>>> fails TooMany {
  [symbol, ..] = symbols else return if length == 0 { [[]] } else { [] }
  var found = List<List<Frozen<Parse>>>()
  for cut in 0..=length {
    firsts: List<Frozen<Parse>> = match symbol {
      :token(_) => if cut == 1 {
        [Frozen.of(Parse { symbol, alternative: -1, children: [] })]
      } else {
        []
      }
      :rule(name) => parses[(name, cut)]
    }

    if firsts.is_empty() { continue }
    for rest in rows(symbols[1..], length - cut, parses, edit tries_left) {
      tries_left -= firsts.size
      if tries_left < 0 { fail TooMany {} }
      for first in firsts { found.push([first] + rest) }
    }
  }

  found
}
