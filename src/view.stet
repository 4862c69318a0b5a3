// What the screen shows, and what each key does.
import extra/term_ui as ui
import extra/tui { Run, Style }
import ./catalog { Catalog }
import ./grammar { Rule }
import ./listing { Filter, FilterKind, Listing, Tab }
import ./reader { Reader }
import ./span { Span, Tone }

const sideways_step = 8

pub type State { listing: Listing, is_typing: Bool = false, reader: Reader? = none }

pub fn State.new(catalog: Catalog) -> State { State { listing: Listing(catalog) } }

table style_for(tone: Tone) -> Style {
  :plain   => Style {}
  :heading => Style { bold: true }
  :muted   => Style { dim: true }
  :literal => Style { color: :green }
  :escape  => Style { color: :magenta }
  :rule    => Style { color: :cyan }
  :gap     => Style { color: :yellow }
  :warning => Style { color: :red }
}

pub fn show(catalog: Catalog, edit state: State) {
  ui.column(padding: (1, 0), () => {
    if edit state.reader is some(open) {
      if not rule_screen(catalog, edit open) { state.reader = none }
    } else {
      list_screen(catalog, edit state)
    }
  })

  if ui.is_pressed(:char('q')) { ui.quit() }
}

fn list_screen(catalog: Catalog, edit state: State) {
  tab_bar(state.listing)
  filter_line(catalog, edit state)
  rule_table(catalog, edit state.listing)
  hints(
    if state.is_typing {
      "↑↓ select  Enter open  Tab next list  Esc clear"
    } else {
      "↑↓ select  Enter open  ←→ lists  / name  \" literal  q quit"
    }
  )

  if ui.is_pressed(:enter) { open_selected(catalog, edit state) }
  if ui.is_pressed(:right) or ui.is_pressed(:tab) { state.listing.turn(1) }
  if ui.is_pressed(:left) or ui.is_pressed(:tab, mods: :shift) { state.listing.turn(-1) }
  for at, tab in Tab.all {
    if ui.is_pressed(:char(Char(u8('1' + at)))) { state.listing.show(tab) }
  }

  if ui.is_pressed(:char('/')) { start_typing(catalog, edit state, :name) }
  if ui.is_pressed(:char('"')) { start_typing(catalog, edit state, :literal) }
  if ui.is_pressed(:escape) {
    state.is_typing = false
    state.listing.set_filter(catalog, Filter {})
  }
}

fn open_selected(catalog: Catalog, edit state: State) {
  state.is_typing = false
  if state.listing.selected_rule() is some(id) { state.reader = Reader(catalog, id) }
}

fn tab_bar(listing: Listing) {
  runs = Tab.all.map(tab => {
    count = listing.rules_in(tab).size
    is_current = tab == listing.tab
    style = Style { reverse: is_current, bold: is_current, dim: count == 0 and not is_current }
    Run { text: " {tab.title} ({count}) ", style }
  })

  ui.styled_text(runs, wraps: false)
}

fn start_typing(catalog: Catalog, edit state: State, kind: FilterKind) {
  state.is_typing = true
  state.listing.set_filter(catalog, Filter { kind })
}

fn filter_line(catalog: Catalog, edit state: State) {
  var filter = copy state.listing.filter
  if not state.is_typing and filter.text.is_empty() { return ui.separator() }

  ui.row(gap: 1, () => {
    ui.label(
      if filter.kind is :name { "Name has:" } else { "A literal has:" },
      style: style_for(:gap),
    )
    if not state.is_typing {
      ui.label(filter.text)
      ui.label(" (Esc clears)", style: style_for(:muted))
    } else if ui.text_input("filter", edit filter.text) {
      open_selected(catalog, edit state)
    }
  })

  state.listing.set_filter(catalog, filter)
}

fn rule_table(catalog: Catalog, edit listing: Listing) {
  ids = listing.shown()
  if ids.is_empty() {
    is_filtered = not listing.filter.text.is_empty()
    ui.text(
      if is_filtered { "Nothing in this list passes the filter." } else { listing.tab.if_empty }
    )
    return ui.spacer()
  }

  columns = [
    ui.TableColumn { title: "Rule", width: :at_most(32) },
    ui.TableColumn { title: "Line", width: :fit, align: :right },
    ui.TableColumn { title: listing.tab.detail_title },
  ]

  // The keys go to the list even while the focus is on the filter.
  selected = ui.table_list(
    "rules",
    columns,
    ids.size,
    listing.selected,
    takes_focus: false,
    (row, column) => {
      rule = catalog.grammar.rules[ids[row]]
      match column {
        0 => ui.label(rule.name)
        1 => ui.label(place_of(rule), style: style_for(:muted), align: :right)
        else => ui.styled_text(runs_for(listing.tab.detail(catalog, ids[row])), wraps: false)
      }
    },
  )
  listing.select(selected)
}

fn place_of(rule: Rule) -> Text {
  if rule.sources.first() is some(source) and source.document == rule.document {
    return "{source.definitions[0].lines[0].number}"
  }

  if rule.origin is :core { "core" } else { "" }
}

// Returns false when the user leaves it for the lists.
fn rule_screen(catalog: Catalog, edit reader: Reader) -> Bool {
  ui.with_size((columns, rows) => {
    // The title, the separator and the hints take a row each.
    reader.resize(catalog, columns, max(rows - 3, 0))
    title_line(catalog, reader)
    ui.separator()
    ui.column(height: :fill, () => page_rows(reader))
    sideways = if reader.hidden_columns() > 0 { "<> sideways  " } else { "" }
    hints("{sideways}↑↓ scroll  ←→ links  Enter follow  Esc back  l lists  q quit")
  })

  if ui.is_pressed(:down) { reader.scroll_by(1) }
  if ui.is_pressed(:up) { reader.scroll_by(-1) }
  if ui.is_pressed(:page_down) or ui.is_pressed(:char(' ')) { reader.scroll_by_screens(1) }
  if ui.is_pressed(:page_up) { reader.scroll_by_screens(-1) }
  if ui.is_pressed(:end) { reader.scroll_by(reader.page.rows.size) }
  if ui.is_pressed(:home) { reader.scroll_by(-reader.page.rows.size) }
  if ui.is_pressed(:char('>')) { reader.scroll_sideways(sideways_step) }
  if ui.is_pressed(:char('<')) { reader.scroll_sideways(-sideways_step) }
  if ui.is_pressed(:right) or ui.is_pressed(:tab) { reader.step_link(1) }
  if ui.is_pressed(:left) or ui.is_pressed(:tab, mods: :shift) { reader.step_link(-1) }
  if ui.is_pressed(:enter) { reader.follow(catalog) }
  if ui.is_pressed(:escape) or ui.is_pressed(:backspace) { return reader.go_back(catalog) }
  not ui.is_pressed(:char('l'))
}

// The rule's name, then the rules that led to it, and how much of the page is in sight.
fn title_line(catalog: Catalog, reader: Reader) {
  rules = catalog.grammar.rules
  rule = rules[reader.current.rule]
  var title: List<Span> = [Span { text: rule.name, tone: :heading }]
  if rule.origin is :core { title.push(Span { text: " (core rule of RFC 5234)" }) }
  for visit in reverse reader.earlier {
    title.push(Span { text: " ‹ {rules[visit.rule].name}", tone: :muted })
  }

  ui.row(gap: 2, () => {
    ui.styled_text(runs_for(title), wraps: false, width: :fill)
    (top, end) = reader.visible_rows()
    total = reader.page.rows.size
    if end - top < total { hints("rows {top + 1}-{end} of {total}") }
  })
}

fn page_rows(reader: Reader) {
  (top, end) = reader.visible_rows()
  for row in top..end {
    var runs = runs_for(reader.page.rows[row])
    if reader.selected_link() is some(link) and link.row == row {
      runs[link.position].style.reverse = true
    }

    ui.styled_text(runs, wraps: false, first_column: reader.current.left)
  }
}

fn runs_for(row: [Span]) -> List<Run> {
  row.map(span => Run { text: span.text, style: style_for(span.tone) })
}

fn hints(text: Str) { ui.label(text, style: style_for(:muted)) }
