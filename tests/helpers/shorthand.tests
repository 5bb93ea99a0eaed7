// Short ways for tests to write declarations, groups and trees.
import /src/declarations { Declarations, Grouping, Level, NearestPair }
import /src/example { Node, Span, Tree }

// Reads levels and pairs such as "E left 0 1; E neither 2; If pair 0 1".
pub fn declarations_of(text: Str) -> Declarations {
  var declarations = Declarations {}
  for line in text.split(';') {
    words = line.words().list()
    [rule, kind, ..] = words else continue
    numbers = words[2..].map(word => word.to_int() else panic("alternatives are numbers"))
    if Grouping.from_name(kind) is some(grouping) {
      declarations.levels.push(Level { rule, alternatives: numbers, grouping })
    } else {
      declarations.pairs.push(NearestPair { rule, short: numbers[0], long: numbers[1] })
    }
  }

  declarations
}

// Reads a tree such as "S:0 ( a S:1 ( ) b )", where each number is an alternative.
pub fn tree_of(text: Str) -> Tree {
  var nodes = List<Node>(), open = List<Size>(), reached: Size = 0
  for word in text.words() {
    if word == "(" {
      open.push(nodes.size - 1)
    } else if word == ")" {
      nodes[open.pop() else panic("brackets are balanced")].span.end = reached
    } else {
      if open.last() is some(parent) { nodes[parent].children.push(nodes.size) }
      (name, number) = word.cut(':')
      start = reached
      if number is none { reached += 1 }
      nodes.push(Node {
        symbol: symbol_of(name),
        alternative: number.map(digits => digits.to_int() else panic("a number follows a colon")),
        span: Span { start, end: reached },
        children: [],
      })
    }
  }

  Tree { nodes }
}

pub fn tokens_of(text: Str) -> List<Text> { text.words().map(word => "{word}") }

// Reads groups such as "+ -; id num".
pub fn groups_of(text: Str) -> List<List<Text>> { text.split(';').map(tokens_of) }
