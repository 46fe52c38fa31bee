// The page that shows the lines between two people, one at a time.
import ./ancestry
import ./ancestry_scene
import ./descent { Kept, Line, Link, Pair }
import ./genome { Side, Site, site_count }
import ./kinship { Sites }
import ./kinship_scene
import ./legacy
import ./legacy_scene
import ./village {
  Depth, Seat, Strand, Village, birth_year, founding_depth, true_lines, true_origin,
}
import ./words

// The lines are found once, when the page opens, since there can be hundreds.
pub type Descent {
  pub readonly pair: Pair,
  meetings: Sites,
  pub readonly lines: Frozen<List<Line>>,
  pub readonly shown: Size = 0,
} where shown < lines.size

// `other` is the villager with whom the descendant is being compared, if there is one. Returns none
// if there's no line between the two.
pub fn Descent.of(history: Village, pair: Pair, other: Seat?) -> Descent? {
  claim (result is none)
    == (true_lines(history, pair.bottom, pair.descendant, pair.top, pair.ancestor) == 0)
  claim if result is some(opened) {
    opened.pair == pair
      and descent.has_each_line_once(history, pair, opened.lines.value)
      and descent.brings_each_site_once(history, pair, opened.lines.value)
      and every line in opened.lines.value {
        descent.is_true_line(history, pair.top, pair.ancestor, line)
      }
  }

  // The sites that can have a star are those that meet the other villager's in the ancestor.
  claim if result is some(opened) {
    every side: Side, site: Site {
      opened.meetings.has(side, site)
        == (other is some(seat)
          and kinship.meets_either_in(
            history,
            Strand { seat: pair.descendant, side },
            seat,
            site,
            pair.top,
            pair.ancestor,
          ))
    }
  }

  meetings = match other {
    some(seat) => kinship.sites_meeting_in(history, pair.descendant, seat, pair.top, pair.ancestor)
    none => Sites {}
  }

  lines = descent.ranked(history, pair, meetings)
  if lines.is_empty() { return none }
  Descent { pair, meetings, lines: Frozen.of(lines) }
}

// Goes on by this many lines, and wraps around.
pub fn Descent.turn(edit self, lines: i8) { @shown = (@shown + lines).floor_mod(@lines.size) }

// A site that hasn't been lost has the color of one of the ancestor's sets.
pub type Mark = lost | kept(Side) | starred(Side)

// One set of chromosomes. The ancestor's second has no title.
pub data Row { title: Text, marks: [Mark; site_count], is_gray: Bool = false }

// Two sentences go above the rows, and one below.
pub data Page { summary: [Text; 2], rows: List<Row>, outcome: Text }

pub fn Descent.page(self, history: Village) -> Page {
  // The ancestor's two whole sets come first, and then what each person on the line kept.
  spec links = @lines[@shown].links
  claim result.rows.size == 2 + links.size
  claim every side: Side { @is_true_row([side; site_count], result.rows[Int(side)]) }
  claim every at, link in links { @is_true_row(link.kept, result.rows[2 + at]) }

  line = @lines[@shown]
  ancestor = history.person(@pair.top, @pair.ancestor).name
  descendant = history.person(@pair.bottom, @pair.descendant).name
  own_sets = Side.all.map(side => Row {
    title: if side is :mother {
      title(history, @pair.top, @pair.ancestor, 2 * site_count)
    } else {
      ""
    },
    marks: marks(line, @meetings, [side; site_count]),
  })

  below = line.links.map(link => Row {
    title: title(history, link.depth, link.strand.seat, link.sites()),
    marks: marks(line, @meetings, link.kept),
    is_gray: link.sites() == 0,
  })

  Page {
    summary: [
      "Line {(@shown + 1).with_commas()} of {@lines.size.with_commas()} from {ancestor} to {descendant}.",
      total(@lines.value),
    ],
    rows: own_sets + below,
    outcome: outcome(history, line, descendant),
  }
}

// A row is gray if it has nothing. A site has a star if it goes on to a meeting from this set.
spec fn Descent.is_true_row(self, kept: Kept, row: Row) -> Bool {
  end = @lines[@shown].end()
  row.is_gray == (every site: Site { kept[site] is none }) and every site: Site {
    reaches_meeting = end.kept[site] == kept[site] and @meetings.has(end.strand.side, site)
    match row.marks[site] {
      :lost => kept[site] is none
      :kept(set) => kept[site] == set and not reaches_meeting
      :starred(set) => kept[site] == set and reaches_meeting
    }
  }
}

fn title(history: Village, depth: Depth, seat: Seat, sites: Size) -> Text {
  name = history.person(depth, seat).name
  "{birth_year(depth)} {name.pad_end(6)} {words.percent(sites).pad_start(4)}"
}

// A star goes only on the set that carried it, which is just one of the ancestor's two.
fn marks(line: Line, meetings: Sites, kept: Kept) -> [Mark; site_count] {
  var row = [Mark.lost; site_count]
  for site in 0..site_count {
    set = kept[site] else continue
    is_starred = line.has_star(meetings, site) and line.end().kept[site] == set
    row[site] = if is_starred { :starred(set) } else { :kept(set) }
  }

  row
}

fn total(lines: [Line]) -> Text {
  bringing = lines.count(line => line.end().sites() > 0)
  if bringing == 0 { return "No line brought anything." }
  share = words.percent(lines.sum(line => line.end().sites()))
  "Lines that brought something: {bringing} of {lines.size.with_commas()}, with {share} in all."
}

fn outcome(history: Village, line: Line, descendant: Str) -> Text {
  sites = line.end().sites()
  if sites > 0 {
    return "{words.percent(sites)} of {descendant}'s chromosomes came down this line."
  }

  last = line.links.last_where(link => link.sites() > 0) else panic("a child gets a whole set")
  name = history.person(last.depth, last.strand.seat).name
  "On this line, the last piece ended with {name}, born in {birth_year(last.depth)}."
}

spec fn brings_nothing(lines: [Line]) -> Bool {
  every line in lines { line.end().sites() == 0 }
}

proof fn nothing_arrives(history: Village, pair: Pair, lines: [Line]) {
  require descent.brings_each_site_once(history, pair, lines)
  claim brings_nothing(lines) == every side: Side, site: Site {
    true_origin(history, pair.bottom, Strand { seat: pair.descendant, side }, site, pair.top).seat
      != pair.ancestor
  }
}

// In each story, a relative's card is gray exactly when no line brings anything.
pub proof fn gray_ancestor_brings_nothing(history: Village, pair: Pair, cursor: Seat) {
  require pair.bottom == 0

  spec card = ancestry_scene.build(history, pair.descendant, pair.top, cursor).cards[pair.ancestor]
  spec lines = descent.ranked(history, pair, Sites {})
  claim (card.standing is :gray) == (lines.size > 0 and brings_nothing(lines))

  nothing_arrives(history, pair, lines)
}

pub proof fn gray_descendant_gets_nothing(history: Village, pair: Pair, cursor: Seat) {
  require pair.top == founding_depth

  spec card = legacy_scene.build(history, pair.ancestor, pair.bottom, cursor).cards[pair.descendant]
  spec lines = descent.ranked(history, pair, Sites {})
  claim (card.standing is :gray) == (lines.size > 0 and brings_nothing(lines))

  nothing_arrives(history, pair, lines)
}

pub proof fn gray_ancestor_brings_neither_anything(
  history: Village,
  pair: Pair,
  second: Seat,
  meetings: (Sites, Sites),
  cursor: Seat,
) {
  require pair.bottom == 0

  spec other = Pair { ..pair, descendant: second }
  spec card =
    kinship_scene.build(history, pair.descendant, second, pair.top, cursor).cards[pair.ancestor]
  spec (to_first, to_second) =
    (descent.ranked(history, pair, meetings.0), descent.ranked(history, other, meetings.1))
  claim (card.standing is :gray)
    == (to_first.size + to_second.size > 0
      and brings_nothing(to_first)
      and brings_nothing(to_second))

  nothing_arrives(history, pair, to_first)
  nothing_arrives(history, other, to_second)
}
