// Groups of tokens that a designer thinks of as one class, and the mistakes that they're refused
// for. A group's first token is to stand in for the *rest*.
import json
import ./grammar { Grammar }

pub type Group = List<Text>

pub type GroupError = unknown_token(Text) | listed_twice(Text)

GroupError is Shown {
  fn text(self) -> Text {
    match self {
      :unknown_token(token) =>
        "a group names the token {json.quote(token)}, " + "which the grammar doesn't have"
      :listed_twice(token) => "the token {json.quote(token)} is listed twice among the groups"
    }
  }
}

pub spec fn are_valid_groups(grammar: Grammar, groups: [Group]) -> Bool {
  every at, group in groups {
    every k, token in group {
      has_token(grammar, token) and not is_grouped_before(groups, at, k, token)
    }
  }
}

// The groups have the mistake that the error describes, with the token that it names.
pub spec fn groups_have_fault(grammar: Grammar, groups: [Group], error: GroupError) -> Bool {
  any at, group in groups {
    match error {
      :unknown_token(token) => group.has(token) and not has_token(grammar, token)
      :listed_twice(token) => any k, listed in group {
        listed == token and is_grouped_before(groups, at, k, token)
      }
    }
  }
}

spec fn has_token(grammar: Grammar, token: Str) -> Bool {
  any rule in grammar.rules {
    any symbols in rule.alternatives { symbols.has(:token(token)) }
  }
}

// An earlier group than `groups[at]` lists the token, or that group's first k entries do.
spec fn is_grouped_before(groups: [Group], at: Int, k: Int, token: Str) -> Bool {
  any i, group in groups {
    any j, listed in group { listed == token and (i < at or (i == at and j < k)) }
  }
}

// This isn't paid for, so it takes no longer than reading the grammar and the groups.
pub fn validate_groups(grammar: Grammar, groups: [Group]) fails GroupError {
  claim succeeds == are_valid_groups(grammar, groups)
  claim if fails GroupError(error) { groups_have_fault(grammar, groups, error) }
  claim never panics

  known = tokens_in(grammar)
  var listed = Set<Str>()
  for at, group in groups {
    invariant are_valid_before(grammar, groups, at, 0) and has_listed(listed, groups, at, 0)

    for k, token in group {
      invariant are_valid_before(grammar, groups, at, k) and has_listed(listed, groups, at, k)

      if not known.has(token) { fail :unknown_token(token) }
      if not listed.add(token) { fail :listed_twice(token) }
    }
  }
}

spec fn are_valid_before(grammar: Grammar, groups: [Group], at: Int, k: Int) -> Bool {
  every i, group in groups {
    every j, token in group {
      if i < at or (i == at and j < k) {
        has_token(grammar, token) and not is_grouped_before(groups, i, j, token)
      }
    }
  }
}

// The set has just the tokens that are listed before that place.
spec fn has_listed(listed: Set<Str>, groups: [Group], at: Int, k: Int) -> Bool {
  every token: Text { listed.has(token) == is_grouped_before(groups, at, k, token) }
}

fn tokens_in(grammar: Grammar) -> Set<Text> {
  claim every token: Text { result.has(token) == has_token(grammar, token) }

  var tokens = Set<Text>()
  for rule in grammar.rules {
    for symbols in rule.alternatives {
      for symbol in symbols {
        if symbol is :token(text) { tokens.add(text) }
      }
    }
  }

  tokens
}

// Returns the tokens that come after the first of their group.
pub fn rest_of(groups: [Group]) -> Set<Text> {
  var rest = Set<Text>()
  for group in groups {
    if not group.is_empty() { rest.extend(group[1..]) }
  }

  rest
}
