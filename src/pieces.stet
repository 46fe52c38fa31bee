// Cuts a set of chromosomes into the pieces that a visitor sees.
import ./genome { Site, site_count }

// The sites from `start` up to but not including `end`, which all have this `source`.
pub data Piece<T> { start: Site, end: Size, source: T } where start < end <= site_count

pub fn Piece.size(self) -> Size { @end - @start }

// Joins neighboring sites that are on one chromosome and have the same source.
pub fn cut<T: Equal + Copy>(sources: [T]) -> List<Piece<T>> {
  require sources.size == site_count
  claim every site: Site { result.count(piece => piece.start <= site < piece.end) == 1 }
  claim every piece in result {
    every site in piece.start..piece.end { sources[site] == piece.source }
  }

  var pieces = List<Piece<T>>(), start: Size = 0
  for site in 0..site_count {
    invariant if site == site_count { start == site_count }
    invariant every other: Site {
      pieces.count(piece => piece.start <= other < piece.end) == if other < start { 1 } else { 0 }
    }

    end = site + 1
    if end == site_count or genome.starts_chromosome(end) or sources[end] != sources[start] {
      pieces.push(Piece { start, end, source: sources[start] })
      start = end
    }
  }

  pieces
}
