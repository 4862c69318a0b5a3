import ./fixtures { catalog_of }

const sample = "a = b / c / \"x\" / \"y\" / d\nb = c a\nc = \"z\"\nlone = \"z\""

type Step = scroll(i8) | next_link | previous_link | follow | back | resize(u8, u8) | sideways(i8)

test "the selected link is always in sight, and the page fills the screen" (steps: List<Step>) {
  rules = catalog_of(sample)
  var reader = Reader(rules, 0)
  for step in steps {
    match step {
      :scroll(rows) => reader.scroll_by(rows)
      :next_link => reader.step_link(1)
      :previous_link => reader.step_link(-1)
      :follow => reader.follow(rules)
      :back => _ = reader.go_back(rules)
      :resize(columns, rows) => reader.resize(rules, columns, rows % 16)
      :sideways(columns) => reader.scroll_sideways(columns)
    }

    (top, end) = reader.visible_rows()
    expect end - top == min(reader.rows, reader.page.rows.size)
    expect reader.current.left <= reader.hidden_columns()
    match reader.selected_link() {
      some(link) => expect top <= link.row < end
      none => expect not reader.page.links.any(link => top <= link.row < end)
    }
  }
}

test "going back returns to the same place" {
  rules = catalog_of(sample)
  var reader = Reader(rules, 0)
  reader.resize(rules, 60, 4)
  reader.step_link(-1)
  before = reader.current
  expect before.top > 0
  reader.follow(rules)
  expect rules.grammar.rules[reader.current.rule].name == "d"
  expect reader.go_back(rules) and reader.current == before and not reader.go_back(rules)
}

test "a page may have no links" {
  rules = catalog_of(sample)
  var reader = Reader(rules, 3)
  reader.step_link(1)
  reader.follow(rules)
  expect reader.current == Visit { rule: 3 } and reader.earlier.is_empty()
}
