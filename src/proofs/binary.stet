// How a binary grammar stands for the one that it was made from.
part of binary

// It has each of the author's rules and alternatives, and no rule or token has two parts.
pub spec fn BinaryGrammar.is_complete(self) -> Bool {
  is_valid(@source)
    and @mirrors_source()
    and @parts[@start] == :rule(@source.start)
    and (every at, rule in @source.rules {
      @parts.get(at) == :rule(rule.name) and @has_rule(at, rule)
    })
    and every i, one in @parts {
      every j, other in @parts {
        if one == other and one is :rule(_) | :token(_) { i == j }
      }
    }
}

pub spec fn BinaryGrammar.has_each_token_once(self) -> Bool {
  every i, one in @parts {
    every j, other in @parts {
      if one == other and one is :token(_) { i == j }
    }
  }
}

// Each production is a different alternative or prefix of the author's, and each prefix has one. A
// grammar that has been rebuilt with copies of its parts isn't like that.
pub spec fn BinaryGrammar.mirrors_source(self) -> Bool {
  (every at, part in @parts {
    if part is :prefix(prefix) {
      prefix.is_in(@source) and any production in @productions {
        Int(production.head) == at
          and splits(@symbols, production.left, production.right, @symbols[at])
      }
    }
  })
    and (every production in @productions {
      body_of(@source, @parts, @symbols, production) is some(body)
        and splits(@symbols, production.left, production.right, body)
    })
    and (every j, later in @productions {
      every i in 0..j {
        if @productions[i].head == later.head {
          @parts[Int(later.head)] is :rule(_) and @productions[i].alternative != later.alternative
        }
      }
    })
    and every production in @productions {
      if @parts[production.head] is :prefix(prefix) {
        @can_start(production.left, prefix.rule, prefix.alternative)
      } else {
        @can_start(production.left, Int(production.head), production.alternative)
      }
    }
}

spec fn Prefix.is_in(self, grammar: Grammar) -> Bool {
  rule = grammar.rules.get(@rule) else return false
  rule.alternatives.get(@alternative) is some(symbols) and @size < symbols.size
}

// If the part is a prefix, it's one of this alternative.
pub spec fn BinaryGrammar.can_start(self, part: PartId, rule: Int, alternative: Int) -> Bool {
  some(:prefix(prefix)) = @parts.get(Int(part)) else return true
  prefix.rule == rule and prefix.alternative == alternative
}

pub spec fn BinaryGrammar.has_rule(self, head: Int, rule: Rule) -> Bool {
  every alternative, symbols in rule.alternatives { @has_alternative(head, alternative, symbols) }
}

pub spec fn BinaryGrammar.has_alternative(
  self,
  head: Int,
  alternative: Int,
  symbols: [Symbol],
) -> Bool {
  any production in @productions {
    Int(production.head) == head
      and production.alternative == alternative
      and splits(@symbols, production.left, production.right, symbols)
  }
}

// The right part stands for the last of the symbols, if there are any, and the left for the rest.
pub spec fn splits(
  by_part: [List<Symbol>],
  left: PartId,
  right: PartId,
  symbols: [Symbol],
) -> Bool {
  cut = max(symbols.size - 1, 0)
  Int(left) < by_part.size
    and Int(right) < by_part.size
    and by_part[Int(left)] == symbols[..cut]
    and by_part[Int(right)] == symbols[cut..]
}

// The symbols that a production should join: its prefix's, or else its alternative's.
spec fn body_of(
  source: Grammar,
  parts: [Part],
  by_part: [List<Symbol>],
  production: Production,
) -> [Symbol]? {
  head = Int(production.head)
  if parts.get(head) is some(:prefix(_)) { return by_part.get(head) }
  (try source.rules.get(head)).alternatives.get(production.alternative)
}

spec fn Part.can_stand_for(self, symbols: [Symbol]) -> Bool {
  match self {
    :nothing => symbols.size == 0
    :token(text) => symbols.size == 1 and symbols[0] == :token(text)
    :rule(name) => symbols.size == 1 and symbols[0] == :rule(name)
    :prefix(prefix) => symbols.size >= 2 and symbols.size == prefix.size
  }
}

spec fn Builder.extends(self, earlier: Builder) -> Bool {
  identical(@rules, earlier.rules)
    and @binary.source == earlier.binary.source
    and @binary.start == earlier.binary.start
    and earlier.binary.parts.is_prefix_of(@binary.parts)
    and earlier.binary.symbols.is_prefix_of(@binary.symbols)
    and earlier.binary.productions.is_prefix_of(@binary.productions)
}

// Only the alternatives that come before this one have been added.
spec fn Builder.is_before(self, head: Int, alternative: Int) -> Bool {
  every production in @binary.productions {
    @binary.parts[production.head] is :prefix(_)
      or Int(production.head) < head
      or (Int(production.head) == head and production.alternative < alternative)
  }
}

spec fn are_defined(rules: Map<Text, Size>, symbols: [Symbol]) -> Bool {
  every symbol in symbols {
    if symbol is :rule(name) { rules.has(name) }
  }
}
