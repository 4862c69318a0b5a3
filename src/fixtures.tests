// Builds what tests start from, mostly out of drafts that they write, and looks things up in it.
import ./catalog { Catalog }
import ./document { Document }
import ./draft
import ./grammar { Grammar, Rule, RuleId }
import ./network { Node, Range }

pub fn grammar_of(source: Str, cited: [Document] = []) -> Grammar {
  grammar.of(document.read(source), cited)
}

pub fn catalog_of(source: Str, cited: [Document] = []) -> Catalog {
  catalog.of(grammar_of(source, cited))
}

// Each cited document is given by its labels and its text.
pub fn citing(source: Str, cited: [(Str, Str)]) -> Catalog {
  catalog_of(source, cited.map(((labels, text)) => {
    document.read(text, labels.split(',').map(label => "{label}"))
  }))
}

pub fn id_of(found: Grammar, name: Str) -> RuleId { found.find(name) else panic("no rule {name}") }

pub fn rule_named(found: Grammar, name: Str) -> Rule { found.rules[id_of(found, name)] }

pub fn read_rule(source: Str, name: Str) -> Rule { rule_named(grammar_of(source), name) }

pub fn notation_of(rule: Rule) -> Text {
  rule.alternatives.map(each => each.notation()).join(" / ")
}

pub fn problem_lines(rule: Rule) -> List<Int> { rule.problems.map(problem => problem.line) }

pub fn names_of(found: Grammar, ids: [RuleId]) -> Text {
  ids.map(id => found.rules[id].name).join(" ")
}

// Returns each definition's name and the numbers of its lines.
pub fn found_in(source: Str) -> Text {
  found = draft.definitions(source)
  found.map(each => "{each.name} {each.lines.map(line => line.number)}").join(", ")
}

// Returns each line of each rule, after its number.
pub fn rules_in(source: Str) -> List<Text> {
  draft.definitions(source).flat_map(found => found.lines.map(line => "{line.number} {line.text}"))
}

// The node that allows just this character.
pub fn only(char: Char) -> Node { :one_of(Range { low: Int(char), high: Int(char) }) }
