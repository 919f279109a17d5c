// Works out what the work does to a neighborhood's light, one sun at a time.
import parallel
import ./balcony { Samples }
import ./cascade { MapSize }
import ./exposure { Exposure, Tally }
import ./mesh { Mesh }
import ./shadow { Maps }
import ./sun { Sun }
import ./view { View }

pub data Study { before: Mesh, after: Mesh, view: View, samples: Samples, map_size: MapSize }

// One balcony's counts, and the width in meters of the coarsest texel that they rest on.
pub data Finding { tally: Tally, texel_width: F64 }

// What one sun shows, for each of the view's pixels and for each balcony.
pub data Outcome { pixels: List<Exposure>, findings: List<Finding> }

pub fn Study.under(self, sun: Sun) -> Outcome {
  claim result.pixels.size == @view.pixel_count()
  claim result.findings.size == @samples.bounds.size - 1

  // A balcony's four counts add up to its number of samples.
  claim every i, finding in result.findings {
    finding.tally.total() == @samples.bounds[i + 1] - @samples.bounds[i]
  }

  // Identical scenes show no change.
  claim if identical(@before, @after) {
    every pixel in result.pixels { pixel is :always_lit | :always_shaded }
  }

  claim if identical(@before, @after) {
    every finding in result.findings {
      finding.tally.newly_shaded == 0 and finding.tally.newly_lit == 0
    }
  }

  // The pixels and the samples are looked up together, so that each map is drawn once.
  maps = Maps(sun, @view.camera.frame.origin, @map_size)
  pixel_count = @view.pixel_count()
  plan = maps.plan(u32(pixel_count + @samples.surfaces.size), i => {
    if i < pixel_count { @view.surface(i) } else { @samples.surfaces[i - pixel_count] }
  })

  var exposures = plan.compare(@before, @after)
  tallies = exposure.tally_groups(exposures[pixel_count..], @samples.bounds)
  exposures.truncate(pixel_count)
  findings = parallel.filled_by(tallies.size, i => {
    Finding { tally: tallies[i], texel_width: @coarsest_texel(maps, i) }
  })

  Outcome { pixels: exposures, findings }
}

fn Study.coarsest_texel(self, maps: Maps, balcony: Int) -> F64 {
  var width = 0.0
  for surface in @samples.surfaces[@samples.bounds[balcony]..@samples.bounds[balcony + 1]] {
    width = max(width, maps.texel_width_at(surface))
  }

  width
}
