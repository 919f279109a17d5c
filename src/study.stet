// Works out what the work does to a neighborhood's light, one sun at a time.
import parallel
import ./balcony { Samples }
import ./cascade { MapSize }
import ./exposure { Tally }
import ./geometry { Vector }
import ./mesh { Mesh }
import ./shadow { Maps }
import ./sun { Sun }

pub data Study { before: Mesh, after: Mesh, eye: Vector, samples: Samples, map_size: MapSize }

// One balcony's counts, and the width in meters of the coarsest texel that they rest on.
pub data Finding { tally: Tally, texel_width: F64 }

// Returns a finding for each balcony.
pub fn Study.under(self, sun: Sun) -> List<Finding> {
  maps = Maps(sun, @eye, @map_size)
  surfaces = @samples.surfaces
  exposures = maps.plan(u32(surfaces.size), i => surfaces[i]).compare(@before, @after)
  tallies = exposure.tally_groups(exposures, @samples.bounds)
  parallel.filled_by(tallies.size, i => {
    var texel_width = 0.0
    for surface in surfaces[@samples.bounds[i]..@samples.bounds[i + 1]] {
      texel_width = max(texel_width, maps.texel_width_at(surface))
    }

    Finding { tally: tallies[i], texel_width }
  })
}
