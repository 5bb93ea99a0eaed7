// A short way for tests to write grammars. It isn't in shorthand.tests with the other readers,
// since the script test/large.stet couldn't import it from there.
import /src/grammar { Grammar, Rule, Symbol }

pub data NotARule { text: Text }

// Reads rules such as "S = a S b | ; T = c". The first rule is the start. A word that begins with a
// capital is a rule, and any other is a token.
pub fn grammar_of(text: Str) -> Grammar {
  rules = text.split(';').map(rule_of)
  Grammar { start: rules[0].name, rules }
}

fn rule_of(text: Str) -> Rule {
  (name, body) = text.cut('=')
  alternatives = (body else fail NotARule { text }).split('|')
  Rule { name: name.trim(), alternatives: alternatives.map(each => each.words().map(symbol_of)) }
}

fn symbol_of(word: Str) -> Symbol {
  if word.get(0) is some('A'..='Z') { :rule(word) } else { :token(word) }
}
