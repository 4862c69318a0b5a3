// The lists of rules, and the filter that narrows them.
import ./catalog { Catalog }
import ./expression { Expression }
import ./grammar { Rule, RuleId }
import ./span { Row, words }
import ./tokens { Token }
import ./wording

pub table Tab | title: Str  | detail_title: Str  | if_empty: Str {
  rules       | "Rules"     | "Shortest example" | "The draft has no rules."
  undefined   | "Undefined" | "Used by"          | "Every name that's used is defined."
  unused      | "Unused"    | "Shortest example" | "Every rule is used by another."
  endless     | "Endless"   | "Is held up by"    | "Every rule can finish expanding."
  problems    | "Problems"  | "Problem"          | "Every rule could be read."
}

pub type FilterKind = name | literal

pub data Filter { kind: FilterKind = :name, text: Text = "" }

pub type Listing {
  pub readonly tab: Tab = :rules,
  pub readonly filter: Filter = Filter {},
  pub readonly selected: Size = 0,  // a position in `shown()`
  // For each tab, the rules that pass the filter. The state is copied at every key.
  matches: Frozen<List<List<RuleId>>>,
}

pub fn Listing.new(catalog: Catalog) -> Listing {
  Listing { matches: Frozen.of(matches_for(catalog, Filter {})) }
}

pub fn Listing.rules_in(self, tab: Tab) -> [RuleId] { @matches.value[Int(tab)] }

pub fn Listing.shown(self) -> [RuleId] { @rules_in(@tab) }

pub fn Listing.selected_rule(self) -> RuleId? { @shown().get(@selected) }

pub fn Listing.select(edit self, position: Size) { @selected = position }

pub fn Listing.show(edit self, tab: Tab) { (@tab, @selected) = (tab, 0) }

pub fn Listing.turn(edit self, steps: Int) {
  @show(Tab.all[(Int(@tab) + steps).floor_mod(Tab.all.size)])
}

pub fn Listing.set_filter(edit self, catalog: Catalog, take filter: Filter) {
  if filter == @filter { return }

  before = @selected_rule()
  @matches = Frozen.of(matches_for(catalog, filter))

  // Typing a rule's whole name selects it, and clearing the filter keeps one's place.
  wanted = match filter.kind {
    _ if filter.text.is_empty() => before
    :name => catalog.grammar.find(filter.text)
    :literal => none
  }

  @selected = @shown().find_where(id => wanted == id) else 0
  @filter = filter
}

fn matches_for(catalog: Catalog, filter: Filter) -> List<List<RuleId>> {
  var passing = List<RuleId>()
  for id, rule in catalog.grammar.rules {
    if filter.passes(rule) { passing.push(id) }
  }

  Tab.all.map(tab => passing.filter(id => belongs(catalog, tab, id)))
}

fn belongs(catalog: Catalog, tab: Tab, id: RuleId) -> Bool {
  rule = catalog.grammar.rules[id]
  match tab {
    :rules => rule.origin is not :undefined or not rule.sources.is_empty()
    :undefined => rule.origin is :undefined
    :unused => rule.document is none and catalog.grammar.is_unused(id)
    :endless => catalog.is_endless(id)
    :problems => not rule.problems.is_empty()
  }
}

fn Filter.passes(self, rule: Rule) -> Bool {
  wanted = @text.lower_ascii()
  if wanted.is_empty() { return true }
  if @kind is :name { return rule.name.lower_ascii().contains(wanted) }

  var is_found = false
  for alternative in rule.alternatives {
    alternative.walk(part => if has_literal(part, wanted) { is_found = true })
  }

  // Parsing keeps neither the base of a value, nor anything of a definition that can't be read.
  if is_found or not (rule.is_unreadable or wanted.starts_with("%")) { return is_found }
  rule.definitions().any(each => tokens.of(each).any(token => is_written(token, wanted)))
}

fn is_written(token: Token, wanted: Str) -> Bool {
  match token {
    :string(text) => text.lower_ascii().contains(wanted)
    :value(text) => wanted.size > 1 and text.lower_ascii().starts_with(wanted)
    :name(_) | :loose_repeat(_) => false
  }
}

// Values are found by the text that they spell, and by their numbers if the filter starts with %.
fn has_literal(part: Expression, wanted: Str) -> Bool {
  if part is :string(text, _) { return text.lower_ascii().contains(wanted) }
  if part is :values(values) and spelled(values).lower_ascii().contains(wanted) { return true }

  is_number = wanted.size > 1 and part is :values(_) | :range(_, _)
  is_number and part.notation().lower_ascii().starts_with(wanted)
}

fn spelled(values: [u32]) -> Text {
  var text = ""
  for value in values { text.push_char(Char.of(value) else '\u{fffd}') }
  text
}

// What the tab says about a rule, beside its name.
pub fn Tab.detail(self, catalog: Catalog, id: RuleId) -> Row {
  rule = catalog.grammar.rules[id]
  match self {
    :rules | :unused if rule.is_unreadable and rule.alternatives.is_empty() => {
      words("none, since it can't be read", :warning)
    }
    :rules | :unused => wording.findings(catalog, id)
    :undefined if rule.used_by.is_empty() => words("nothing, but it's extended with =/", :muted)
    :undefined => wording.links(catalog, rule.used_by)
    :endless => wording.links(catalog, catalog.endless_parts(id))
    :problems =>
      words(rule.problems.map(problem => wording.problem(rule, problem)).join("; "), :warning)
  }
}
