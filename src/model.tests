// A slow and obvious model for the tests. The program follows sites back in time, so this goes the
// other way: it labels one generation's chromosomes and copies the labels down, as the births did.
import ./genome { Side }
import ./village { Depth, Inheritance, Strand, Village }

// The label at each site of one person's two sets.
pub data Labels { mother: List<Strand>, father: List<Strand> }

pub fn Labels.on(self, side: Side) -> [Strand] {
  if side is :mother { @mother } else { @father }
}

// How many of this person's 120 sites came from one of the people who were labeled.
pub fn Labels.sites_from(self, seat: Int) -> Int {
  (@mother + @father).count(label => label.seat == seat)
}

pub fn percent(sites: Int) -> Text { "{(F64(100 * sites) / 120.0).round()}%" }

fn passed_down(parents: [Labels], inherited: Inheritance) -> List<Strand> {
  List.filled_by(60, site => parents[inherited.parent].on(inherited.shuffle[site])[site])
}

// Returns the labels of everyone at depth `to`, after labeling everyone at the earlier depth
// `from`.
pub fn copy_down(history: Village, from: Depth, to: Depth) -> List<Labels> {
  var people = List.filled_by(36, seat => Labels {
    mother: List.filled(60, Strand { seat, side: :mother }),
    father: List.filled(60, Strand { seat, side: :father }),
  })

  for depth in reverse to..from {
    people = history.births[depth].map(birth => Labels {
      mother: passed_down(people, birth.mother),
      father: passed_down(people, birth.father),
    })
  }

  people
}

// Returns the row of the family tree at depth `to`, in which one person may fill several places.
pub fn tree_row(history: Village, from: Depth, person: Int, to: Depth) -> List<Int> {
  var row: List<Int> = [person]
  for depth in from..to {
    var above = List<Int>()
    for child in row {
      above.push(history.births[depth][child].mother.parent)
      above.push(history.births[depth][child].father.parent)
    }

    row = above
  }

  row
}
