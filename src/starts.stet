// Tells at once whether two alternatives of a rule have the same start. Comparing their symbols for
// each pair that's declared could take far longer than reading the grammar and the pairs.
import ./grammar { Symbol }

// `nodes[a][n]` is where the first n symbols of alternative a lead in a trie.
pub type Starts {
  nodes: List<List<Size>>,
  pub readonly alternatives: ProofOnly<List<List<Symbol>>>,
  trie: ProofOnly<Trie>,
}
  claim @nodes.size == @alternatives.size
    and every at, path in @nodes { is_path(@trie.spellings, path, @alternatives[at]) }

pub fn Starts.of(alternatives: [List<Symbol>]) -> Starts {
  claim result.alternatives == alternatives

  var trie = Trie {}, nodes = List<List<Size>>()
  for symbols in alternatives { nodes.push(trie.add(symbols)) }

  Starts { nodes, alternatives: proof_only(alternatives), trie: proof_only(trie) }
}

// Whether the two alternatives have the same first `size` symbols.
pub fn Starts.have_same_start(self, one: Size, other: Size, size: Size) -> Bool {
  proved require one < @alternatives.size and size <= @alternatives[one].size
  proved require other < @alternatives.size and size <= @alternatives[other].size
  claim result == (@alternatives[one][..size] == @alternatives[other][..size])

  @nodes[one][size] == @nodes[other][size]
}

// The root is 0, and each edge leads to a node of its own.
type Trie {
  edges: Map<(Size, Symbol), Size> = Map(),
  // The symbols that lead to each node.
  spellings: ProofOnly<List<List<Symbol>>> = proof_only([[]]),
}
  claim @spellings.size == @edges.size + 1 and @spellings[0].size == 0
  claim every at, edge in @edges.entry_list() {
    edge.value == at + 1
      and edge.key.0 <= at
      and @spellings[at + 1] == @spellings[edge.key.0] + [edge.key.1]
  }
  claim every j in 0..@spellings.size {
    every i in 0..j { @spellings[i] != @spellings[j] }
  }

spec fn is_path(spellings: [List<Symbol>], path: [Size], symbols: [Symbol]) -> Bool {
  path.size == symbols.size + 1
    and every size, node in path { node < spellings.size and spellings[node] == symbols[..size] }
}

// Returns the nodes on the symbols' path, from the root on.
fn Trie.add(edit self, symbols: [Symbol]) -> List<Size> {
  claim (old @spellings).is_prefix_of(@spellings) and is_path(@spellings, result, symbols)

  var path: List<Size> = [0]
  for at, symbol in symbols { path.push(@follow(path[at], symbol)) }

  path
}

// Adds the edge if it's new.
fn Trie.follow(edit self, node: Size, symbol: Symbol) -> Size {
  proved require node < @spellings.size
  claim (old @spellings).is_prefix_of(@spellings)
  claim result < @spellings.size and @spellings[result] == @spellings[node] + [symbol]

  if @edges.get((node, symbol)) is some(next) { return next }

  @edges[(node, symbol)] = @edges.size + 1
  @spellings = proof_only(@spellings + [@spellings[node] + [symbol]])
  @edges.size
}
