// What the screen shows, and what each key does.
import extra/term_ui as ui
import extra/tui { Run, Style }
import ./catalog { Catalog }
import ./grammar { Rule }
import ./listing { Filter, FilterKind, Listing, Tab }
import ./span { Span, Tone }

pub type State { listing: Listing, is_typing: Bool = false }

pub fn State.new(catalog: Catalog) -> State { State { listing: Listing(catalog) } }

table style_for(tone: Tone) -> Style {
  :plain   => Style {}
  :heading => Style { bold: true }
  :muted   => Style { dim: true }
  :literal => Style { color: :green }
  :escape  => Style { color: :magenta }
  :rule    => Style { color: :cyan }
  :gap     => Style { color: :yellow }
  :warning => Style { color: :red }
}

pub fn show(catalog: Catalog, edit state: State) {
  ui.column(padding: (1, 0), () => list_screen(catalog, edit state))
  if ui.is_pressed(:char('q')) { ui.quit() }
}

fn list_screen(catalog: Catalog, edit state: State) {
  tab_bar(state.listing)
  filter_line(catalog, edit state)
  rule_table(catalog, edit state.listing)
  hints(
    if state.is_typing {
      "↑↓ select  Enter done  Tab next list  Esc clear"
    } else {
      "↑↓ select  ←→ lists  / name  \" literal  q quit"
    }
  )

  if ui.is_pressed(:right) or ui.is_pressed(:tab) { state.listing.turn(1) }
  if ui.is_pressed(:left) or ui.is_pressed(:tab, mods: :shift) { state.listing.turn(-1) }
  for at, tab in Tab.all {
    if ui.is_pressed(:char(Char(u8('1' + at)))) { state.listing.show(tab) }
  }

  if ui.is_pressed(:char('/')) { start_typing(catalog, edit state, :name) }
  if ui.is_pressed(:char('"')) { start_typing(catalog, edit state, :literal) }
  if ui.is_pressed(:escape) {
    state.is_typing = false
    state.listing.set_filter(catalog, Filter {})
  }
}

fn tab_bar(listing: Listing) {
  runs = Tab.all.map(tab => {
    count = listing.rules_in(tab).size
    is_current = tab == listing.tab
    style = Style { reverse: is_current, bold: is_current, dim: count == 0 and not is_current }
    Run { text: " {tab.title} ({count}) ", style }
  })

  ui.styled_text(runs, wraps: false)
}

fn start_typing(catalog: Catalog, edit state: State, kind: FilterKind) {
  state.is_typing = true
  state.listing.set_filter(catalog, Filter { kind })
}

fn filter_line(catalog: Catalog, edit state: State) {
  var filter = copy state.listing.filter
  if not state.is_typing and filter.text.is_empty() { return ui.separator() }

  ui.row(gap: 1, () => {
    ui.label(
      if filter.kind is :name { "Name has:" } else { "A literal has:" },
      style: style_for(:gap),
    )
    if not state.is_typing {
      ui.label(filter.text)
      ui.label(" (Esc clears)", style: style_for(:muted))
    } else if ui.text_input("filter", edit filter.text) {
      state.is_typing = false
    }
  })

  state.listing.set_filter(catalog, filter)
}

fn rule_table(catalog: Catalog, edit listing: Listing) {
  ids = listing.shown()
  if ids.is_empty() {
    is_filtered = not listing.filter.text.is_empty()
    ui.text(
      if is_filtered { "Nothing in this list passes the filter." } else { listing.tab.if_empty }
    )
    return ui.spacer()
  }

  columns = [
    ui.TableColumn { title: "Rule", width: :at_most(32) },
    ui.TableColumn { title: "Line", width: :fit, align: :right },
    ui.TableColumn { title: listing.tab.detail_title },
  ]

  // The keys go to the list even while the focus is on the filter.
  selected = ui.table_list(
    "rules",
    columns,
    ids.size,
    listing.selected,
    takes_focus: false,
    (row, column) => {
      rule = catalog.grammar.rules[ids[row]]
      match column {
        0 => ui.label(rule.name)
        1 => ui.label(place_of(rule), style: style_for(:muted), align: :right)
        else => ui.styled_text(runs_for(listing.tab.detail(catalog, ids[row])), wraps: false)
      }
    },
  )
  listing.select(selected)
}

fn place_of(rule: Rule) -> Text {
  if rule.definitions.first() is some(definition) { return "{definition.lines[0].number}" }
  if rule.origin is :core { "core" } else { "" }
}

fn runs_for(row: [Span]) -> List<Run> {
  row.map(span => Run { text: span.text, style: style_for(span.tone) })
}

fn hints(text: Str) { ui.label(text, style: style_for(:muted)) }
