// The scenes of a walk back through one villager's ancestors.
import ./ancestry { Ancestor, Trace, has_inherited, is_ancestor, passed_down }
import ./genome { Side, Site }
import ./pieces { Piece }
import ./scene { Band, Card, Ink, Scene, Strip }
import ./village {
  BySeat, Depth, Seat, Strand, Village, birth_year, population, true_lines, true_origin,
}
import ./words

pub fn build(history: Village, villager: Seat, depth: Depth, cursor: Seat) -> Scene {
  // An ancestor is gray when no piece comes from them, and nobody else is. Whoever gave a piece is
  // colored.
  claim every seat: Seat {
    (result.cards[seat].standing is :gray)
        == (is_ancestor(history, villager, depth, seat)
          and not has_inherited(history, villager, depth, seat))
      and (result.cards[seat].standing is :colored) == has_inherited(history, villager, depth, seat)
  }

  // A person's one card counts all the lines that lead to them.
  claim every seat: Seat {
    result.cards[seat].lines == true_lines(history, 0, villager, depth, seat)
  }

  // A site on a card has ink if the villager inherited it from there, and only then.
  claim every seat: Seat, side: Side, site: Site {
    (result.cards[seat].paint.at(side, site) is not none)
      == passed_down(history, villager, depth, Strand { seat, side }, site)
  }

  // Each site of the two strips is in one band, which has ink and names its true carrier.
  claim result.strips.size == 2
  claim every side: Side, site: Site {
    result.strips[Int(side)].bands.count(band => band.start <= site < band.end) == 1
  }

  claim every side: Side {
    every band in result.strips[Int(side)].bands {
      band.ink == :rainbow(side) and every site in band.start..band.end {
        if depth > 0 {
          band.label
            == history.people[depth][
              true_origin(history, 0, Strand { seat: villager, side }, site, depth).seat
            ].name
        }
      }
    }
  }

  // After a step, the selected bands are those that came from the person at the cursor.
  claim every side: Side {
    every band in result.strips[Int(side)].bands {
      every site in band.start..band.end {
        origin = true_origin(history, 0, Strand { seat: villager, side }, site, depth)
        band.is_selected == (depth > 0 and origin.seat == cursor)
      }
    }
  }

  traced = ancestry.trace_back(history, villager, depth)
  ancestors = ancestry.ancestors(history, villager, depth)
  proof ancestry.givers_are_ancestors(history, villager, depth)
  var cards: BySeat<Card> = scene.blank_cards(history, depth, is_picking: depth == 0)
  for at, ancestor in ancestors {
    invariant every seat: Seat {
      if ancestors[..at].any(each => each.seat == seat) {
        cards[seat].lines == true_lines(history, 0, villager, depth, seat)
          and cards[seat].standing
            == if has_inherited(history, villager, depth, seat) { :colored } else { :gray }
      } else {
        cards[seat].lines == 0 and cards[seat].standing is :candidate | :outsider
      }
    }

    cards[ancestor.seat].standing = if ancestor.left_no_trace() { :gray } else { :colored }
    cards[ancestor.seat].lines = ancestor.lines
  }

  // The cards start blank, and the pieces say just where each site came from.
  prove every seat: Seat, side: Side, site: Site { cards[seat].paint.at(side, site) is none }
  prove every own: Side, strand: Strand, site: Site {
    has_piece(traced.pieces(own), strand, site)
      == (true_origin(history, 0, Strand { seat: villager, side: own }, site, depth) == strand)
  }

  paint_pieces(edit cards, traced.from_mother, :rainbow(:mother))
  paint_pieces(edit cards, traced.from_father, :rainbow(:father))

  name = history.person(0, villager).name
  Scene {
    caption: if depth == 0 {
      "{name}'s three pairs of chromosomes"
    } else {
      "{name}'s chromosomes, and who carried each piece in {birth_year(depth)}"
    },
    strips: Side.all.map(side => strip(history, depth, cursor, traced, side)),
    summary: if depth == 0 { invitation(history) } else { summary(name, depth, traced, ancestors) },
    detail: detail(history, name, depth, cursor, ancestors),
    cards,
  }
}

spec fn has_piece(pieces: [Piece<Strand>], strand: Strand, site: Site) -> Bool {
  pieces.any(piece => piece.start <= site < piece.end and piece.source == strand)
}

// Puts each piece on its carrier's card.
fn paint_pieces(edit cards: BySeat<Card>, pieces: [Piece<Strand>], ink: Ink) {
  claim every seat: Seat {
    cards[seat].standing == (old cards)[seat].standing
      and cards[seat].lines == (old cards)[seat].lines
  }

  claim every seat: Seat, side: Side, site: Site {
    cards[seat].paint.at(side, site)
      == if has_piece(pieces, Strand { seat, side }, site) {
        ink
      } else {
        (old cards)[seat].paint.at(side, site)
      }
  }

  for piece in pieces {
    spec before = cards
    for site in piece.start..piece.end {
      invariant every seat: Seat, side: Side, other: Site {
        cards[seat].paint.at(side, other)
          == if piece.start <= other < site and piece.source == Strand { seat, side } {
            ink
          } else {
            before[seat].paint.at(side, other)
          }
      }

      cards[piece.source.seat].paint.put(piece.source.side, site, ink)
    }
  }
}

fn strip(history: Village, depth: Depth, cursor: Seat, traced: Trace, side: Side) -> Strip {
  bands = traced.pieces(side).map(piece => Band {
    start: piece.start,
    end: piece.end,
    ink: :rainbow(side),
    label: if depth == 0 { "" } else { history.person(depth, piece.source.seat).name },
    is_selected: depth > 0 and piece.source.seat == cursor,
  })

  Strip { title: "from {side.name}", bands }
}

fn invitation(history: Village) -> [Text; 2] {
  [
    "These {population} people live in {history.name} today.",
    "Pick one with the arrow keys, then press Space to step back a generation.",
  ]
}

fn summary(name: Str, depth: Depth, traced: Trace, ancestors: [Ancestor]) -> [Text; 2] {
  lines = ancestors.sum(ancestor => ancestor.lines)
  gray = ancestors.count(ancestor => ancestor.left_no_trace())
  ago = "{words.generations(depth)} back"
  pieces = "{name}'s chromosomes are in {traced.from_mother.size + traced.from_father.size} pieces"
  [
    if lines == ancestors.size {
      "{ago}, {name} has {ancestors.size} ancestors."
    } else {
      "{ago}, {lines.with_commas()} lines of descent lead to just {ancestors.size} ancestors."
    },
    if gray == 0 {
      "{pieces}, and each ancestor has some."
    } else {
      givers = (ancestors.size - gray).with_noun("ancestor", "ancestors")
      "{pieces}, among {givers}. {gray} left no trace."
    },
  ]
}

fn detail(
  history: Village,
  name: Str,
  depth: Depth,
  cursor: Seat,
  ancestors: [Ancestor],
) -> [Text; 2] {
  introduction = words.introduction(history, depth, cursor)
  if depth == 0 { return [introduction, ""] }

  person = history.person(depth, cursor)
  ancestor = ancestors.first_where(each => each.seat == cursor)
    else return [introduction, "{name} isn't descended from {words.them(person.sex)}."]

  relation = "{words.forebear(person.sex, depth)}{words.along_lines(ancestor.lines)}"
  [
    "{person.name}, born in {birth_year(depth)}, is {name}'s {relation}.",
    if ancestor.left_no_trace() {
      "{name} wouldn't exist without {words.them(person.sex)}, yet carries nothing of {words.theirs(person.sex)}."
    } else {
      "{words.percent(ancestor.sites)} of {name}'s chromosomes came through {words.them(person.sex)}."
    },
  ]
}
