// The bands along one side of a chart.
import ./units { Percent }

// Each band runs from its lower edge up to, but not including, the next one. The last has no top.
pub type Bands { pub readonly edges: List<Percent> = [] }
  claim every high in 0..@edges.size {
    every low in 0..high { @edges[low] < @edges[high] }
  }

pub fn Bands.new() -> Bands { Bands {} }

// Returns false, and adds nothing, unless the edge is above all the others.
pub fn Bands.add(edit self, edge: Percent) -> Bool {
  claim result == (old @edges).all(earlier => earlier < edge)
  claim @edges == if result { old @edges + [edge] } else { old @edges }

  if @edges.last() is some(top) and top >= edge { return false }
  @edges.push(edge)
  true
}

pub spec fn Bands.holds(self, band: Int, reading: Percent) -> Bool {
  0 <= band < @edges.size
    and @edges[band] <= reading
    and (band + 1 == @edges.size or reading < @edges[band + 1])
}

// Returns the position of the reading's band, or none if it's below them all.
pub fn Bands.find(self, reading: Percent) -> Size? {
  claim (result is none) == @edges.all(edge => reading < edge)
  claim if result is some(band) {
    band < @edges.size
      and @edges[band] <= reading
      and every above in band + 1..@edges.size { reading < @edges[above] }
  }

  // A reading exactly on a band's lower edge gets that band.
  claim every band, edge in @edges {
    if reading == edge { result == band }
  }

  Size.of(@edges.partition_point(edge => edge <= reading) - 1)
}
