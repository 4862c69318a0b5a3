// The open rule, how far its page is scrolled, and the trail of rules that led to it.
import ./catalog { Catalog }
import ./grammar { RuleId }
import ./page { Link, Page }

// Pages aren't laid out any narrower. On a smaller screen they scroll sideways.
const min_page_width = 40

pub data Visit {
  rule: RuleId,
  top: Size = 0,
  left: Size = 0,
  link: Size? = none,  // The selected one of the page's links. It's always on a visible row.
}

pub type Reader {
  pub readonly current: Visit,
  pub readonly earlier: List<Visit> = [],
  pub readonly page: Frozen<Page>,  // The state is copied at every key.
  columns: Size = min_page_width,
  rows: Size = 1,
}

pub fn Reader.new(catalog: Catalog, rule: RuleId) -> Reader {
  var reader = Reader {
    current: Visit { rule },
    page: Frozen.of(Page(catalog, rule, min_page_width)),
  }

  reader.scroll_by(0)
  reader
}

pub fn Reader.resize(edit self, catalog: Catalog, columns: Size, rows: Size) {
  if (columns, max(rows, 1)) == (@columns, @rows) { return }

  (@columns, @rows) = (columns, max(rows, 1))
  @lay_out(catalog)
}

pub fn Reader.selected_link(self) -> Link? { @page.links.get(try @current.link) }

pub fn Reader.follow(edit self, catalog: Catalog) {
  link = @selected_link() else return
  @earlier.push(replace(edit @current, Visit { rule: link.target }))
  @lay_out(catalog)
}

// Returns false if this is the first rule that was opened.
pub fn Reader.go_back(edit self, catalog: Catalog) -> Bool {
  @current = @earlier.pop() else return false
  @lay_out(catalog)
  true
}

// Selects the next link or the one before, going round at the ends, and scrolls to it.
pub fn Reader.step_link(edit self, step: Int) {
  if @page.links.is_empty() { return }

  below = @first_link_from(@current.top)
  from = @current.link else (if step > 0 { below - 1 } else { below })
  next = (from + step).floor_mod(@page.links.size)
  row = @page.links[next].row
  @current.link = next
  @current.top = @current.top.clamp(max(row + 1 - @rows, 0), row)
}

// If the selected link goes out of sight, the nearest one that's in sight is selected.
pub fn Reader.scroll_by(edit self, rows: Int) {
  @current.top = (@current.top + rows).clamp(0, max(@page.rows.size - @rows, 0))
  first = @first_link_from(@current.top)
  end = @first_link_from(@current.top + @rows)
  @current.link = if first < end { (@current.link else first).clamp(first, end - 1) } else { none }
}

pub fn Reader.scroll_by_screens(edit self, screens: Int) { @scroll_by(screens * max(@rows - 1, 1)) }

pub fn Reader.scroll_sideways(edit self, columns: Int) {
  @current.left = (@current.left + columns).clamp(0, @hidden_columns())
}

// How much wider the page is than the screen.
pub fn Reader.hidden_columns(self) -> Size { max(@page.widest - @columns, 0) }

pub fn Reader.visible_rows(self) -> (Size, Size) {
  (@current.top, min(@current.top + @rows, @page.rows.size))
}

fn Reader.first_link_from(self, row: Size) -> Size {
  @page.links.partition_point(link => link.row < row)
}

fn Reader.lay_out(edit self, catalog: Catalog) {
  @page = Frozen.of(Page(catalog, @current.rule, max(@columns, min_page_width)))
  @scroll_by(0)
  @scroll_sideways(0)
}
