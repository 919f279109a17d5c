// Works out what the work does to a neighborhood's light, one sun at a time.
import parallel
import ./balcony { Samples }
import ./camera { Camera }
import ./cascade { MapSize }
import ./exposure { Exposure, Tally }
import ./mesh { Mesh }
import ./rounding
import ./shadow { Maps, Surface }
import ./sun { Sun }
import ./view { View }

// The scenes are those that cast the shadows, and the view is of the one after.
pub data Study { before: Mesh, after: Mesh, view: View, samples: Samples, map_size: MapSize }

// Takes each scene with just its own faces. The study's scenes have more: where the files round a
// surface differently, each gets the other's copy too.
pub fn Study.new(
  take before: Mesh,
  take after: Mesh,
  camera: Camera,
  ground: F64?,
  take samples: Samples,
  map_size: MapSize,
) -> Study {
  (shared_before, shared_after) = rounding.share_surfaces(before, after)
  view = View(camera, shared_after, ground)
  Study { before: shared_before, after: shared_after, view, samples, map_size }
}

// One balcony's counts, and the width in meters of the coarsest texel that they rest on.
pub data Finding { tally: Tally, texel_width: F64 }

// Adds up what several suns show of one balcony.
pub fn Finding.total_of(findings: [Finding]) -> Finding {
  claim result.tally.always_lit == findings.sum(finding => finding.tally.always_lit)
  claim result.tally.always_shaded == findings.sum(finding => finding.tally.always_shaded)
  claim result.tally.newly_shaded == findings.sum(finding => finding.tally.newly_shaded)
  claim result.tally.newly_lit == findings.sum(finding => finding.tally.newly_lit)
  claim every finding in findings { not (finding.texel_width > result.texel_width) }
  claim result.texel_width == 0.0
    or any finding in findings { identical(finding.texel_width, result.texel_width) }

  var all = Finding { tally: Tally {}, texel_width: 0.0 }
  for finding in findings {
    all.tally = all.tally.plus(finding.tally)
    all.texel_width = max(all.texel_width, finding.texel_width)
  }

  all
}

// What one sun shows, for each of the view's pixels and for each balcony.
pub data Outcome { pixels: List<Exposure>, findings: List<Finding> }

pub fn Study.under(self, sun: Sun) -> Outcome {
  claim result.pixels.size == @view.pixel_count()
  claim result.findings.size == @samples.bounds.size - 1

  // A balcony's four counts add up to its number of samples.
  claim every i, finding in result.findings {
    finding.tally.total() == @samples.bounds[i + 1] - @samples.bounds[i]
  }

  // No sample rests on a coarser texel than its balcony reports, and one rests on just that.
  claim every i, finding in result.findings {
    is_coarsest(
      Maps(sun, @view.camera.frame.origin, @map_size),
      @samples.surfaces[@samples.bounds[i]..@samples.bounds[i + 1]],
      finding.texel_width,
    )
  }

  // Identical scenes show no change.
  claim if identical(@before, @after) {
    every pixel in result.pixels { pixel is :always_lit | :always_shaded }
  }

  claim if identical(@before, @after) {
    every finding in result.findings {
      finding.tally.newly_shaded == 0 and finding.tally.newly_lit == 0
    }
  }

  // The pixels and the samples are looked up together, so that each map is drawn once.
  maps = Maps(sun, @view.camera.frame.origin, @map_size)
  pixel_count = @view.pixel_count()
  plan = maps.plan(u32(pixel_count + @samples.surfaces.size), i => {
    if i < pixel_count { @view.surface(i) } else { @samples.surfaces[i - pixel_count] }
  })

  var exposures = plan.compare(@before, @after)
  tallies = exposure.tally_groups(exposures[pixel_count..], @samples.bounds)
  exposures.truncate(pixel_count)
  findings = parallel.filled_by(tallies.size, i => {
    Finding { tally: tallies[i], texel_width: coarsest_texel(maps, @samples.of_balcony(i)) }
  })

  Outcome { pixels: exposures, findings }
}

spec fn is_coarsest(maps: Maps, surfaces: [Surface], width: F64) -> Bool {
  (every surface in surfaces { maps.texel_width_at(surface) <= width })
    and any surface in surfaces { maps.texel_width_at(surface) == width }
}

fn coarsest_texel(maps: Maps, surfaces: [Surface]) -> F64 {
  claim surfaces.is_empty() or is_coarsest(maps, surfaces, result)

  var width = 0.0
  for at, surface in surfaces {
    invariant every earlier in surfaces[..at] { maps.texel_width_at(earlier) <= width }
    invariant if at == 0 {
      width == 0.0
    } else {
      any earlier in surfaces[..at] { maps.texel_width_at(earlier) == width }
    }

    width = max(width, maps.texel_width_at(surface))
  }

  width
}
