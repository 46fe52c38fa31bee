// The page that shows the lines between two people, one at a time.
import arrays
import ./descent { Kept, Line, Link, Pair }
import ./genome { Side, site_count }
import ./kinship { Sites }
import ./village { Depth, Seat, Village, birth_year }
import ./words

// The lines are found once, when the page opens, since there can be hundreds.
pub type Descent {
  pub readonly pair: Pair,
  meetings: Sites,
  pub readonly lines: Frozen<List<Line>>,
  pub readonly shown: Size = 0,
} where shown < lines.size

// `other` is the villager with whom the descendant is being compared, if there is one. Returns none
// if there's no line between the two.
pub fn Descent.of(history: Village, pair: Pair, other: Seat?) -> Descent? {
  meetings = match other {
    some(seat) => kinship.sites_meeting_in(history, pair.descendant, seat, pair.top, pair.ancestor)
    none => Sites {}
  }

  lines = descent.ranked(history, pair, meetings)
  if lines.is_empty() { return none }
  Descent { pair, meetings, lines: Frozen.of(lines) }
}

// Goes on by this many lines, and wraps around.
pub fn Descent.turn(edit self, lines: i8) { @shown = (@shown + lines).floor_mod(@lines.size) }

// A site that hasn't been lost has the color of one of the ancestor's sets.
pub type Mark = lost | kept(Side) | starred(Side)

// One set of chromosomes. The ancestor's second has no title.
pub data Row { title: Text, marks: [Mark; site_count], is_gray: Bool = false }

// Two sentences go above the rows, and one below.
pub data Page { summary: [Text; 2], rows: List<Row>, outcome: Text }

pub fn Descent.page(self, history: Village) -> Page {
  line = @lines[@shown]
  ancestor = history.person(@pair.top, @pair.ancestor).name
  descendant = history.person(@pair.bottom, @pair.descendant).name
  own_sets = Side.all.map(side => Row {
    title: if side is :mother {
      title(history, @pair.top, @pair.ancestor, 2 * site_count)
    } else {
      ""
    },
    marks: marks(line, @meetings, [side; site_count]),
  })

  below = line.links.map(link => Row {
    title: title(history, link.depth, link.strand.seat, link.sites()),
    marks: marks(line, @meetings, link.kept),
    is_gray: link.sites() == 0,
  })

  Page {
    summary: [
      "Line {(@shown + 1).with_commas()} of {@lines.size.with_commas()} from {ancestor} to {descendant}.",
      total(@lines.value),
    ],
    rows: own_sets + below,
    outcome: outcome(history, line, descendant),
  }
}

fn title(history: Village, depth: Depth, seat: Seat, sites: Size) -> Text {
  name = history.person(depth, seat).name
  "{birth_year(depth)} {name.pad_end(6)} {words.percent(sites).pad_start(4)}"
}

// A star goes only on the set that carried it, which is just one of the ancestor's two.
fn marks(line: Line, meetings: Sites, kept: Kept) -> [Mark; site_count] {
  arrays.filled_by(site => {
    set = kept[site] else return Mark.lost
    is_starred = line.has_star(meetings, site) and line.end().kept[site] == set
    if is_starred { Mark.starred(set) } else { Mark.kept(set) }
  })
}

fn total(lines: [Line]) -> Text {
  bringing = lines.count(line => line.end().sites() > 0)
  if bringing == 0 { return "No line brought anything." }
  share = words.percent(lines.sum(line => line.end().sites()))
  "Lines that brought something: {bringing} of {lines.size.with_commas()}, with {share} in all."
}

fn outcome(history: Village, line: Line, descendant: Str) -> Text {
  sites = line.end().sites()
  if sites > 0 {
    return "{words.percent(sites)} of {descendant}'s chromosomes came down this line."
  }

  last = line.links.last_where(link => link.sites() > 0) else panic("a child gets a whole set")
  name = history.person(last.depth, last.strand.seat).name
  "On this line, the last piece ended with {name}, born in {birth_year(last.depth)}."
}
