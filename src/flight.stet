// The short animation of a step, in which pieces fly between children and their parents.
import ./genome { Side, Site, site_count }
import ./scene { Ink, Scene }
import ./village { Depth, Strand, Village, founding_depth, population }

pub const frame_time = 30ms
const frames = 24

// One colored site on its way. The sites of a piece have the same route, so they fly together.
pub data Mover { site: Site, ink: Ink, from: Strand, to: Strand }

pub type Heading = to_parents | to_children

type FrameNumber = Int where 0 <= it <= frames

pub type Flight { pub readonly movers: List<Mover>, frame: FrameNumber = 0 }

// `children` is the scene of the later of the two generations, which is at `depth`.
pub fn Flight.new(history: Village, depth: Depth, children: Scene, heading: Heading) -> Flight {
  require depth < founding_depth

  var movers = List<Mover>()
  for seat in 0..population {
    for side in Side.all {
      child = Strand { seat, side }
      for site in 0..site_count {
        ink = children.cards[seat].paint.at(side, site) else continue
        parent = history.source(depth, child, site)
        movers.push(match heading {
          :to_parents => Mover { site, ink, from: child, to: parent }
          :to_children => Mover { site, ink, from: parent, to: child }
        })
      }
    }
  }

  Flight { movers }
}

pub fn Flight.advance(edit self) {
  if not @has_landed() { @frame += 1 }
}

pub fn Flight.has_landed(self) -> Bool { @frame >= frames }

// How far a mover has come between two coordinates. It starts and stops gently.
pub fn Flight.between(self, from: Int, to: Int) -> Int {
  claim min(from, to) <= result <= max(from, to)
  claim if @frame == 0 { result == from }
  claim if @frame == frames { result == to }

  eased = @frame * @frame * (3 * frames - 2 * @frame)
  whole = frames * frames * frames
  Int(from + ((i128(to) - from) * eased + whole / 2).floor_div(whole))
}
