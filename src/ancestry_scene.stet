// The scenes of a walk back through one villager's ancestors.
import ./ancestry { Ancestor, Trace }
import ./genome { Side }
import ./scene { Band, Scene, Strip }
import ./village { Depth, Seat, Village, birth_year, population }
import ./words

pub fn build(history: Village, villager: Seat, depth: Depth, cursor: Seat) -> Scene {
  traced = ancestry.trace_back(history, villager, depth)
  ancestors = ancestry.ancestors(history, villager, depth)
  var cards = scene.blank_cards(history, depth, is_picking: depth == 0)
  for ancestor in ancestors {
    cards[ancestor.seat].standing = if ancestor.left_no_trace() { :gray } else { :colored }
    cards[ancestor.seat].lines = ancestor.lines
  }

  for side in Side.all {
    for piece in traced.pieces(side) {
      for site in piece.start..piece.end {
        cards[piece.source.seat].paint.put(piece.source.side, site, :rainbow(side))
      }
    }
  }

  name = history.person(0, villager).name
  Scene {
    caption: if depth == 0 {
      "{name}'s three pairs of chromosomes"
    } else {
      "{name}'s chromosomes, and who carried each piece in {birth_year(depth)}"
    },
    strips: Side.all.map(side => strip(history, depth, cursor, traced, side)),
    summary: if depth == 0 { invitation(history) } else { summary(name, depth, traced, ancestors) },
    detail: detail(history, name, depth, cursor, ancestors),
    cards,
  }
}

fn strip(history: Village, depth: Depth, cursor: Seat, traced: Trace, side: Side) -> Strip {
  bands = traced.pieces(side).map(piece => Band {
    start: piece.start,
    end: piece.end,
    ink: :rainbow(side),
    label: if depth == 0 { "" } else { history.person(depth, piece.source.seat).name },
    is_selected: depth > 0 and piece.source.seat == cursor,
  })

  Strip { title: "from {side.name}", bands }
}

fn invitation(history: Village) -> [Text; 2] {
  [
    "These {population} people live in {history.name} today.",
    "Pick one with the arrow keys, then press Space to step back a generation.",
  ]
}

fn summary(name: Str, depth: Depth, traced: Trace, ancestors: [Ancestor]) -> [Text; 2] {
  lines = ancestors.sum(ancestor => ancestor.lines)
  gray = ancestors.count(ancestor => ancestor.left_no_trace())
  ago = "{words.generations(depth)} back"
  pieces = "{name}'s chromosomes are in {traced.from_mother.size + traced.from_father.size} pieces"
  [
    if lines == ancestors.size {
      "{ago}, {name} has {ancestors.size} ancestors."
    } else {
      "{ago}, {lines.with_commas()} lines of descent lead to just {ancestors.size} ancestors."
    },
    if gray == 0 {
      "{pieces}, and each ancestor has some."
    } else {
      "{pieces}, among {ancestors.size - gray} of them. {gray} left no trace."
    },
  ]
}

fn detail(
  history: Village,
  name: Str,
  depth: Depth,
  cursor: Seat,
  ancestors: [Ancestor],
) -> [Text; 2] {
  introduction = words.introduction(history, depth, cursor)
  if depth == 0 { return [introduction, ""] }

  person = history.person(depth, cursor)
  ancestor = ancestors.first_where(each => each.seat == cursor)
    else return [introduction, "{name} isn't descended from {words.them(person.sex)}."]

  relation = "{words.forebear(person.sex, depth)}{words.along_lines(ancestor.lines)}"
  [
    "{person.name}, born in {birth_year(depth)}, is {name}'s {relation}.",
    if ancestor.left_no_trace() {
      "{name} wouldn't exist without {words.them(person.sex)}, yet carries nothing of {words.theirs(person.sex)}."
    } else {
      "{words.percent(ancestor.sites)} of {name}'s chromosomes came through {words.them(person.sex)}."
    },
  ]
}
