// All that's known about a draft's rules. The draft may leave gaps, such as undefined names, so
// each question is put to the reading of those that makes its answer safe.
import ./example { Example, huge }
import ./expression { Expression }
import ./first { can_begin, covers }
import ./grammar { Grammar, RuleId }
import ./network { Expansion, Node, NodeId, Range, Symbol, follows, is_filled_in, is_valid }
import ./shortest { Solved }
import ./translation { Translation }

pub type Catalog {
  pub readonly grammar: Grammar,
  pub readonly translation: Translation,
  without_gaps: Solved,
  with_placeholders: Solved,
  with_optional_gaps: Solved,
}
  // Each network says just what the draft's rules do, for its own reading of the gaps.
  claim identical(@translation.source, @grammar)
  claim @translation.is_faithful(:impossible, @without_gaps.net.nodes)
  claim @translation.is_faithful(:placeholder, @with_placeholders.net.nodes)
  claim @translation.is_faithful(:optional, @with_optional_gaps.net.nodes)
  claim is_filled_in(@without_gaps.net.nodes, @with_optional_gaps.net.nodes)

// What there is to show for a rule or an alternative.
pub type Finding =
  | shortest(Example)
  | shortest_known(Example)  // A gap might allow a shorter one.
  | outline(Example)         // It can't avoid a gap, so this has placeholders and isn't an example.
  | too_long                 // It can finish, but takes at least `huge` characters.
  | endless

pub data FirstCharacters {
  ranges: List<Range>,
  gaps: List<Text>,  // the labels of the gaps that it can begin with
  ranges_if_gaps_are_empty: List<Range>,
}

pub fn of(take rules: Grammar) -> Catalog {
  claim identical(result.grammar, old rules)

  translated = translation.translate(rules)
  Catalog {
    without_gaps: shortest.solve(translated.network(:impossible)),
    with_placeholders: shortest.solve(translated.network(:placeholder)),
    with_optional_gaps: shortest.solve(translated.network(:optional)),
    grammar: rules,
    translation: translated,
  }
}

pub fn Catalog.finding(self, node: NodeId) -> Finding {
  spec real = @without_gaps.net.nodes
  spec outlined = @with_placeholders.net.nodes
  spec widest = @with_optional_gaps.net.nodes

  // Whatever has an example that isn't huge gets one.
  claim (result is :shortest(_) | :shortest_known(_)) == not has_none_below(real, node, huge)
  claim (result is :too_long) == (can_finish(widest, node) and has_none_below(widest, node, huge))
  claim (result is :endless) == not can_finish(widest, node)

  claim if result is :shortest(found) | :shortest_known(found) {
    found.size == found.whole.size
      and follows(real, node, found.whole)
      and has_none_below(real, node, found.size)
      and (result is :shortest(_)) == has_none_below(widest, node, found.size)
  }

  claim if result is :outline(found) {
    follows(outlined, node, found.whole) and has_none_below(outlined, node, found.size)
  }

  prove every expansion: Expansion {
    if is_valid(real, expansion) { is_valid(widest, expansion) }
  } by {
    network.stays_valid(real, widest, expansion)
  }

  least = @with_optional_gaps.example(node) else return :endless
  finding_from(least, @without_gaps.example(node), @with_placeholders.example(node))
}

// What there is to show after an empty example, which goes by the texts that aren't empty.
pub fn Catalog.second_finding(self, node: NodeId) -> Finding? {
  spec real = @without_gaps.net.nodes
  spec outlined = @with_placeholders.net.nodes
  spec widest = @with_optional_gaps.net.nodes

  claim (result is not none) == (follows(real, node, []) and can_be_nonempty(widest, node))
  claim if result is some(second) {
    second is not :endless
      and (second is :shortest(_) | :shortest_known(_))
        == not has_only_empty_below(real, node, huge)
      and (second is :too_long) == has_only_empty_below(widest, node, huge)
  }

  // No second example is kept from the reader, unless it's huge.
  claim if follows(real, node, []) and not has_only_empty_below(real, node, huge) {
    result is some(:shortest(_) | :shortest_known(_))
  }

  claim if result is some(:shortest(found) | :shortest_known(found)) {
    0 < found.size
      and found.size == found.whole.size
      and follows(real, node, found.whole)
      and has_only_empty_below(real, node, found.size)
      and (result is some(:shortest(_))) == has_only_empty_below(widest, node, found.size)
  }

  claim if result is some(:outline(found)) {
    0 < found.size
      and follows(outlined, node, found.whole)
      and has_only_empty_below(outlined, node, found.size)
  }

  prove every expansion: Expansion {
    if is_valid(real, expansion) { is_valid(widest, expansion) }
  } by {
    network.stays_valid(real, widest, expansion)
  }

  if not @without_gaps.can_be_empty[node] { return none }
  least = try @with_optional_gaps.nonempty[node]
  finding_from(least, @without_gaps.nonempty[node], @with_placeholders.nonempty[node])
}

// `least` is the shortest that the gaps might allow.
fn finding_from(least: Example, real: Example?, outline: Example?) -> Finding {
  if least.size == huge { return :too_long }
  if real is some(found) and found.size < huge {
    return if found.size == least.size { :shortest(found) } else { :shortest_known(found) }
  }

  :outline(outline else panic("a placeholder fills a gap as well"))
}

pub fn Catalog.is_endless(self, id: RuleId) -> Bool {
  claim result == not can_finish(@with_optional_gaps.net.nodes, id)

  @with_optional_gaps.example(id) is none
}

pub spec fn can_finish(nodes: [Node], id: Int) -> Bool {
  any expansion: Expansion { is_valid(nodes, expansion) and expansion.id == id }
}

// No text that follows the node is shorter than `size`.
pub spec fn has_none_below(nodes: [Node], id: Int, size: Int) -> Bool {
  every expansion: Expansion {
    if is_valid(nodes, expansion) and expansion.id == id { expansion.text.size >= size }
  }
}

pub spec fn can_be_nonempty(nodes: [Node], id: Int) -> Bool {
  any expansion: Expansion {
    is_valid(nodes, expansion) and expansion.id == id and expansion.text.size > 0
  }
}

// No text that follows the node is shorter than `size`, unless it's empty.
pub spec fn has_only_empty_below(nodes: [Node], id: Int, size: Int) -> Bool {
  every expansion: Expansion {
    if is_valid(nodes, expansion) and expansion.id == id { not 0 < expansion.text.size < size }
  }
}

// Returns the endless rules that keep this one from finishing, which may include itself.
pub fn Catalog.endless_parts(self, id: RuleId) -> List<RuleId> {
  if not @is_endless(id) { return [] }
  Set.of(@grammar.rules[id].alternatives.flat_map(each => @holdups(each))).keys()
}

// This is empty if the expression can finish.
fn Catalog.holdups(self, expression: Expression) -> List<RuleId> {
  match expression {
    :name(name) => {
      id = @grammar.find(name) else panic("every name that's used has a rule")
      if @is_endless(id) { [id] } else { [] }
    }
    :sequence(parts) => parts.flat_map(part => @holdups(part))
    :choice(parts) => {
      each = parts.map(part => @holdups(part))
      if each.any(ids => ids.is_empty()) { [] } else { each.join([]) }
    }
    :repeat(count, item) | :list(count, item) => if count.least == 0 { [] } else { @holdups(item) }
    :string(_, _) | :values(_) | :range(_, _) | :prose(_) => []
  }
}

pub fn Catalog.first_characters(self, id: RuleId) -> FirstCharacters {
  spec outlined = @with_placeholders.net.nodes
  claim every symbol: Symbol {
    covers(result.ranges, symbol) == (symbol >= 0 and can_begin(outlined, id, symbol))
  }

  claim every label: Text {
    result.gaps.has(label) == any at, gap in @translation.gaps {
      gap.label == label and can_begin(outlined, id, -1 - at)
    }
  }

  claim every symbol: Symbol {
    covers(result.ranges_if_gaps_are_empty, symbol)
      == (symbol >= 0 and can_begin(@with_optional_gaps.net.nodes, id, symbol))
  }

  symbols = first.characters(@with_placeholders, id)
  FirstCharacters {
    ranges: real_characters(symbols),
    gaps: gap_labels(@translation, symbols),
    ranges_if_gaps_are_empty: real_characters(first.characters(@with_optional_gaps, id)),
  }
}

fn real_characters(ranges: [Range]) -> List<Range> {
  claim every symbol: Symbol {
    covers(result, symbol) == (symbol >= 0 and covers(ranges, symbol))
  }

  ranges.filter_map(range => range.characters())
}

fn gap_labels(translation: Translation, ranges: [Range]) -> List<Text> {
  claim every label: Text {
    result.has(label)
      == any at, gap in translation.gaps { gap.label == label and covers(ranges, -1 - at) }
  }

  var labels = Set<Text>()
  for done, range in ranges {
    invariant every label: Text {
      labels.has(label) == any at, gap in translation.gaps {
        gap.label == label and covers(ranges[..done], -1 - at)
      }
    }

    placeholders = range.placeholders() else continue
    for symbol in placeholders.low..=placeholders.high {
      invariant every label: Text {
        labels.has(label) == any at, gap in translation.gaps {
          gap.label == label and (covers(ranges[..done], -1 - at) or range.low <= -1 - at < symbol)
        }
      }

      gap = translation.gap_for(symbol) else panic("each placeholder has a gap")
      labels.add(gap.label)
    }
  }

  labels.keys().sorted()
}
