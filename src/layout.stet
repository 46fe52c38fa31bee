// Where each part of a scene or of the page of lines goes in a window of some size.
import ./app { seats_per_row }
import ./genome { Site, chromosome_starts, site_count }
import ./village { Seat, Strand, population }

pub const min_columns = 80
pub const min_rows = 24

// Any wider, and the eye can't take in a generation at once.
const max_width = 150

const card_rows = population / seats_per_row

// The columns before a set of chromosomes, and between one chromosome and the next. The page of
// lines has longer titles, so its chromosomes are closer together.
table Spacing | title_width: Int | chromosome_gap: Int {
  strip       | 14               | 2
  line        | 17               | 1
}

// A column or a half row. Any window is far smaller than this, so adding to one can't overflow.
pub type Position = Int where 0 <= it <= 1 << 60

pub type Width = Int where min_columns - 2 <= it <= max_width
pub type CardHeight = Int where 2 <= it <= 4

pub data Layout {
  left: Size,
  width: Width,
  title_row: Size,
  strips_row: Size,
  summary_row: Size,
  cards_row: Size,
  detail_row: Size,
  keys_row: Size,
  card_height: CardHeight,
}

// Returns none if the window is too small.
pub fn Layout.fit(columns: Size, rows: Size) -> Layout? {
  if columns < min_columns or rows < min_rows { return none }

  // Spare rows go first to the cards, then between the parts, and then around the whole.
  width = min(columns - 2, max_width)
  card_height = min(2 + (rows - min_rows) / card_rows, 4)
  spare = rows - min_rows - (card_height - 2) * card_rows
  gap = min(spare / 4, 1)
  title_row = (spare - 4 * gap) / 2
  strips_row = title_row + 2 + gap
  summary_row = strips_row + 5 + gap
  cards_row = summary_row + 2 + gap
  detail_row = cards_row + card_rows * card_height
  Layout {
    left: (columns - width) / 2,
    width,
    title_row,
    strips_row,
    summary_row,
    cards_row,
    detail_row,
    keys_row: detail_row + 2 + gap,
    card_height,
  }
}

// This leaves a column between one card and the next.
pub fn Layout.card_width(self) -> Int { @width / seats_per_row - 1 }

// Returns the column and the row of a card's top left corner.
pub fn Layout.card_corner(self, seat: Seat) -> (Int, Int) {
  (
    @left + seat % seats_per_row * (@card_width() + 1),
    @cards_row + seat / seats_per_row * @card_height,
  )
}

// The height of each set of chromosomes on a card, in half rows. Both together take this many rows.
pub fn Layout.strand_height(self) -> Int {
  if @card_height >= 4 { 2 } else { 1 }
}

// Returns the column and the half row at which a set of chromosomes starts on its owner's card.
pub fn Layout.strand_corner(self, strand: Strand) -> (Position, Position) {
  (column, row) = @card_corner(strand.seat)
  (column, 2 * (row + 1) + Int(strand.side) * @strand_height())
}

// How far across a card a site is.
pub fn Layout.card_column(self, site: Site) -> Int { site * @card_width() / site_count }

// Returns the first column of a site on a strip, and the one after its last.
pub fn Layout.strip_columns(self, site: Site) -> (Int, Int) { @site_columns(site, :strip) }

// The same for a set of chromosomes on the page of lines.
pub fn Layout.line_columns(self, site: Site) -> (Int, Int) { @site_columns(site, :line) }

// Every site has a column, so on the page of lines in the narrowest window the last takes the
// margin.
fn Layout.site_columns(self, site: Site, spacing: Spacing) -> (Int, Int) {
  gaps = (chromosome_starts.size - 1) * spacing.chromosome_gap
  room = max(@width - spacing.title_width - gaps, site_count)
  start = @left + spacing.title_width + genome.chromosome_of(site) * spacing.chromosome_gap
  (start + site * room / site_count, start + (site + 1) * room / site_count)
}

// The page of lines starts where a generation's strips do, with two sentences and a blank row.
pub fn Layout.line_summary_row(self) -> Int { @strips_row }

pub fn Layout.line_caption_row(self) -> Int { @line_summary_row() + 3 }

// The sets follow the caption, with a blank row after the ancestor's two.
pub fn Layout.line_set_row(self, set: Size) -> Int {
  @line_caption_row() + 1 + set + if set < 2 { 0 } else { 1 }
}

// A blank row comes between the last set and the outcome.
pub fn Layout.line_outcome_row(self, set_count: Size) -> Int { @line_set_row(set_count) + 1 }
