// Fits as many copies of one rectangle as it can into a larger one, such as labels on a sheet or
// cartons on a pallet.

pub module

import ./src/job
import ./src/pattern { fill, keep_better, plain_grid }
import ./src/tiles { room_of, tiles_of }
import ./src/two_grids { two_grids }

pub type Length = job.Length
pub type Side = job.Side
pub type Dimensions = job.Dimensions
pub type Margins = job.Margins
pub type Gaps = job.Gaps
pub type Job = job.Job
pub type Placement = job.Placement
pub type Block = pattern.Block
pub type Pattern = pattern.Pattern

pub fn fit(job: Job) -> Pattern {
  claim result.job == job
  claim job.no_grid_beats(result.size())

  var best = plain_grid(job)
  keep_better(edit best, fill(job, two_grids(room_of(job), tiles_of(job))))
  best
}
