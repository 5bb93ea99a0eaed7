// Tells at once whether two alternatives of a rule start alike. Comparing their symbols for each
// pair that's declared could take far longer than reading the grammar and the pairs.
import ./grammar { Symbol }

// `nodes[a][n]` is where the first n symbols of alternative a lead in a trie.
pub type Starts { nodes: List<List<Size>> }

pub fn Starts.of(alternatives: [List<Symbol>]) -> Starts {
  var trie = Trie {}, nodes = List<List<Size>>()
  for symbols in alternatives { nodes.push(trie.add(symbols)) }
  Starts { nodes }
}

// Whether the two alternatives have the same first `size` symbols.
pub fn Starts.are_alike(self, one: Size, other: Size, size: Size) -> Bool {
  @nodes[one][size] == @nodes[other][size]
}

// The root is 0, and each edge leads to a node of its own.
type Trie { edges: Map<(Size, Symbol), Size> = Map() }

// Returns the nodes on the symbols' path, from the root on.
fn Trie.add(edit self, symbols: [Symbol]) -> List<Size> {
  var path: List<Size> = [0]
  for at, symbol in symbols {
    path.push(@edges.get_or_insert((path[at], symbol), @edges.size + 1))
  }

  path
}
