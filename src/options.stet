// What the command line may say. The comments on `Options` are what --help prints.

import cli
import ./lengths { Unit }
import ./rounding { Decimals }

// Joins building models into one, and merges the shared definitions that agree.
pub data Options {
  models: Models,
  schema: cli.File,               // the types, and which fields are lengths and coordinates
  out: cli.File?,                 // write the joined model here, and not to standard output
  unit: Unit = :mm,               // the joined model's unit
  move: List<Text>,               // move the Nth model along x, y and z, as in 2=120m,-45.5m,0
  decimals: Decimals?,            // round every length to at most this many decimals
  shared_bytes: Size = 16777216,  // the most that all shared definitions may come to
}

pub type Models = List<cli.File> where it.size > 0

pub Options is cli.Cli {
  models as "MODEL",
  schema as "-s --schema FILE",
  out as "-o --out FILE",
  unit as "-u --unit",
  move as "--move N=X,Y,Z",
  decimals as "--decimals N",
  shared_bytes as "--shared-bytes N"
}

// Every file that a join reads.
pub fn Options.inputs(self) -> List<cli.File> { @models + [@schema] }
