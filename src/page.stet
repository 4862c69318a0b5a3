// Everything that's shown about one rule, as rows for a screen of some width.
import ./catalog { Catalog }
import ./diagram
import ./grammar { Rule, RuleId, Source }
import ./span { Row, Span, words }
import ./translation { Alternative }
import ./wording

// A name that can be followed, by its row and its position among that row's spans.
pub data Link { row: Size, position: Size, target: RuleId }

pub type Page {
  width: Int,
  pub readonly rows: List<Row> = [],
  pub readonly links: List<Link> = [],
  pub readonly widest: Int = 0,  // A deeply nested diagram may not fit in `width`.
}

const label_width = 18

pub fn Page.new(catalog: Catalog, id: RuleId, width: Int) -> Page {
  rule = catalog.grammar.rules[id]
  var page = Page { width }
  page.add_warnings(rule)
  page.add_facts(catalog, id)
  page.add([])
  for row in diagram.draw(catalog.grammar, id, width) { page.add(row) }

  choices = catalog.translation.choices[id]
  if choices.top.size > 1 or (choices.top.size == 1 and rule.is_incomplete()) {
    page.add_alternatives(catalog, "Alternatives", choices.top)
  }

  for nested in choices.nested {
    notation = nested.map(alternative => alternative.notation).join(" / ")
    page.add_alternatives(catalog, "Alternatives in ( {notation} )", nested)
  }

  for source in rule.sources { page.add_source(source) }
  page
}

fn Page.add_warnings(edit self, rule: Rule) {
  if rule.origin is :undefined {
    how = if rule.sources.is_empty() { "uses this name" } else { "extends this rule with =/" }
    who = rule.document else "The draft"
    @add_labeled("Undefined", words("{who} {how}, but never defines it.", :warning))
  }

  for problem in rule.problems {
    @add_labeled("Problem", words(wording.problem(rule, problem), :warning))
  }
}

fn Page.add_facts(edit self, catalog: Catalog, id: RuleId) {
  rule = catalog.grammar.rules[id]
  if not rule.alternatives.is_empty() {
    @add_example(catalog, id)
    @add_first_characters(catalog, id)
  }

  var users = wording.links(catalog, rule.used_by)
  if catalog.grammar.is_unused(id) {
    users.append(words(if users.is_empty() { "no rule" } else { " only" }, :gap))
  }

  @add_labeled("Used by", users)
  if not rule.uses.is_empty() { @add_labeled("Uses", wording.links(catalog, rule.uses)) }
}

fn Page.add_example(edit self, catalog: Catalog, id: RuleId) {
  found = catalog.finding(id)
  @add_labeled("Shortest example", wording.findings(catalog, id))
  if found is :shortest(example) | :shortest_known(example) {
    @add_labeled("Its length", words(example.size.with_noun("character", "characters")))
  }

  match found {
    :endless => @add_labeled("Is held up by", wording.links(catalog, catalog.endless_parts(id)))
    :shortest_known(_) => {
      @add_labeled("", words("What the draft doesn't spell out may be shorter.", :muted))
    }
    :outline(_) => @add_labeled("", words("The draft doesn't spell out what's in < >.", :muted))
    :shortest(_) | :too_long => {}
  }
}

fn Page.add_first_characters(edit self, catalog: Catalog, id: RuleId) {
  first = catalog.first_characters(id)
  var lines = List<Row>()
  if not first.ranges.is_empty() { lines.push(wording.ranges(first.ranges)) }
  if not first.gaps.is_empty() {
    start = if lines.is_empty() { "those of " } else { "and those of " }
    lines.push(words(start, :muted) + words(first.gaps.join(" "), :gap))
  }

  if first.ranges_if_gaps_are_empty != first.ranges {
    start = words("if what's in < > can be empty: ", :muted)
    lines.push(start + wording.ranges(first.ranges_if_gaps_are_empty))
  }

  if lines.is_empty() { lines.push(words("none", :muted)) }
  for at, line in lines {
    @add_labeled(if at == 0 { "First characters" } else { "" }, line)
  }
}

fn Page.add_alternatives(edit self, catalog: Catalog, title: Str, alternatives: [Alternative]) {
  @add_heading(title)
  number_width = "{alternatives.size}".size
  for at, alternative in alternatives {
    number = Span { text: "  " + "{at + 1}".pad_start(number_width) + "  ", tone: :muted }
    @add_hanging(number, words(alternative.notation))
    arrow = Span { text: " ".repeat(number.text.size) + "→ ", tone: :muted }
    @add_hanging(arrow, wording.findings(catalog, alternative.node))
  }
}

fn Page.add_source(edit self, source: Source) {
  written = (source.definitions + source.samples).sorted_by(each => each.lines[0].number)
  last = written.last()?.lines.last() else panic("a source has a definition")
  @add_heading("In {wording.document_name(source.document)}")
  number_width = "{last.number}".size
  for definition in written {
    indents = definition.lines.map(line => line.text.skip(0, " "))
    indent = indents.min() else panic("a definition has a line")
    for line in definition.lines {
      number = Span { text: "  " + "{line.number}".pad_start(number_width) + "  ", tone: :muted }
      @add_hanging(number, [Span { text: line.text[indent..].replace("\t", " ").trim_end() }])
    }
  }
}

fn Page.add_heading(edit self, title: Str) {
  @add([])
  for row in span.wrap(words(title, :heading), @width) { @add(row) }
}

fn Page.add_labeled(edit self, label: Str, content: [Span]) {
  @add_hanging(Span { text: label.pad_end(label_width), tone: :heading }, content)
}

// Wraps the content in the room to the right of `lead`.
fn Page.add_hanging(edit self, lead: Span, content: [Span]) {
  indent = span.width_of([lead])
  for at, row in span.wrap(content, @width - indent) {
    start: Row = [if at == 0 { lead } else { Span { text: " ".repeat(indent) } }]
    @add(start + row)
  }
}

fn Page.add(edit self, take row: Row) {
  for position, span in row {
    if span.link is some(target) { @links.push(Link { row: @rows.size, position, target }) }
  }

  @widest = max(@widest, span.width_of(row))
  @rows.push(row)
}
