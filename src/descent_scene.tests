import ./invent
import ./model { Heir }
import ./samples { Comparison, Kin }

// This writes a row as the model does, with a capital for a star.
table letter(mark: Mark) -> Str {
  :lost             => "."
  :kept(:mother)    => "m"
  :kept(:father)    => "f"
  :starred(:mother) => "M"
  :starred(:father) => "F"
}

fn expect_row(row: Row, title: Str, strip: Str, stars: [Bool]) {
  expect row.title.words().list().join(" ") == title
  expect row.is_gray == (strip == ".".repeat(60))
  for site, mark in row.marks {
    plain = strip[site..site + 1]
    expect letter(mark) == if stars[site] { plain.upper_ascii() } else { Text(plain) }
  }
}

fn expect_line(history: Village, pair: Pair, page: Page, line: [Heir], stars: [Bool]) {
  end = line[line.size - 1]
  expect page.rows.size == 2 + line.size
  ancestor = "{2000 - 25 * pair.top} {history.people[pair.top][pair.ancestor].name} 100%"
  for at, (title, set) in [(ancestor, "m"), (Text(), "f")] {
    carried = List.filled_by(60, site => stars[site] and end.strip[site..site + 1] == set)
    expect_row(page.rows[at], title, set.repeat(60), carried)
  }

  var outcome = ""
  for at, heir in line {
    (name, year) = (history.people[heir.depth][heir.strand.seat].name, 2000 - 25 * heir.depth)
    share = model.percent(heir.sites())
    expect_row(page.rows[2 + at], "{year} {name} {share}", heir.strip, stars)
    if heir.sites() == 0 { continue }
    outcome = if at == line.size - 1 {
      "{share} of {name}'s chromosomes came down this line."
    } else {
      "On this line, the last piece ended with {name}, born in {year}."
    }
  }

  expect page.outcome == outcome
}

fn expect_pages(history: Village, pair: Pair, other: Seat?) {
  found = model.lines(history, pair.top, pair.ancestor, pair.bottom, pair.descendant)
  bringing = found.count(line => line[line.size - 1].sites() > 0)
  sites = model.copy_down(history, pair.top, pair.bottom)[pair.descendant].sites_from(pair.ancestor)
  ancestor = history.people[pair.top][pair.ancestor].name
  descendant = history.people[pair.bottom][pair.descendant].name
  count = found.size.with_commas()

  var tracing = Descent.of(history, pair, other) else panic("they're related")
  for at, (line, stars) in model.in_order(history, found, other) {
    page = tracing.page(history)
    expect page.summary[0]
      == "Line {(at + 1).with_commas()} of {count} from {ancestor} to {descendant}."
    expect page.summary[1]
      == if sites == 0 {
        "No line brought anything."
      } else {
        "Lines that brought something: {bringing} of {count}, with {model.percent(sites)} in all."
      }

    expect_line(history, pair, page, line, stars)
    tracing.turn(1)
  }

  expect tracing.shown == 0
  tracing.turn(-1)
  expect tracing.shown == found.size - 1
}

test "each line's rows and sentences are the model's, and the lines wrap around" (kin: Kin) {
  history = invent.village(kin.seed)
  expect_pages(history, kin.pair(history), none)
}

test "a star is in every row, on the set that carried it" (comparison: Comparison) {
  history = invent.village(comparison.seed)
  expect_pages(history, comparison.pair(history) else return, comparison.other())
}

test "there's a page only for an ancestor" {
  history = invent.village(2)
  for ancestor in 0..36 {
    pair = Pair { top: 5, ancestor, bottom: 0, descendant: 0 }
    expect (Descent.of(history, pair, none) is not none)
      == model.tree_row(history, 0, 0, 5).has(ancestor)
  }
}
