// Lays rows of bricks, boards or stones, working around openings and keeping joints from lining up.
// Describe the work as a Job, and pass it to lay.

pub module

import random { Rng }
import ./src/face
import ./src/job as input
import ./src/laying
import ./src/layout
import ./src/measures
import ./src/rules

pub type Coordinate = measures.Coordinate
pub type Distance = measures.Distance
pub type Length = measures.Length
pub type Point = measures.Point
pub type Line = measures.Line
pub type Rect = measures.Rect

pub type Job = input.Job
pub type Pattern = input.Pattern
pub type BondRow = input.BondRow
pub type Unit = input.Unit
pub type Reuse = input.Reuse
pub type Invalid = input.Invalid

pub type Layout = layout.Layout
pub type RippedLayout = layout.RippedLayout
pub type Row = layout.Row
pub type Span = layout.Span
pub type Piece = layout.Piece
pub type Face = face.Face
pub type SawnUnit = layout.SawnUnit
pub type Cut = layout.Cut
pub type PieceId = layout.PieceId
pub type Count = layout.Count
pub type Defeat = layout.Defeat
pub type Reason = layout.Reason

// Lays every row within the job's limits, or fails with the row that it couldn't lay.
pub fn lay(job: Job, edit rng: Rng) -> Layout fails Invalid | Defeat uses nothing {
  claim if succeeds { rules.are_kept(result, job) }

  laying.lay(job, edit rng)
}

// Lays the job as lay does or, if that's defeated, with the smallest other first_row_rip that
// serves. If row_height is over 256, it only tries 256 evenly spaced rips. If none serves, it fails
// with the defeat of the job's own rip.
pub fn lay_finding_rip(job: Job, edit rng: Rng) -> RippedLayout fails Invalid | Defeat
    uses nothing {
  claim if succeeds {
    result.first_row_rip < job.row_height
      and rules.are_kept(result.layout, Job { ..job, first_row_rip: result.first_row_rip })
  }

  laying.lay_finding_rip(job, edit rng)
}

// A bond of one unit, in which each row is moved along so that the joints line up again after this
// many rows. 2 is the usual half lap, 3 is a third lap, and 1 is a stack bond. Pass the job's
// joint.
pub fn running_bond(length: Length, joint: Distance, rows: u8 = 2) -> Pattern {
  :bond(List.filled_by(rows, row => BondRow {
    lengths: [length],
    offset: row * (length + joint) / rows,
  }))
}

// Stretchers and headers alternate in each row, with each header centred on a stretcher below.
pub fn flemish_bond(stretcher: Length, header: Length) -> Pattern {
  :bond([
    BondRow { lengths: [stretcher, header] },
    BondRow { lengths: [header, stretcher], offset: (stretcher - header) / 2 },
  ])
}

// Rows of stretchers alternate with rows of headers. Their joints drift together along the wall
// unless two headers and a joint are exactly as long as a stretcher.
pub fn english_bond(stretcher: Length, header: Length) -> Pattern {
  :bond([
    BondRow { lengths: [stretcher] },
    BondRow { lengths: [header], offset: (stretcher - header) / 2 },
  ])
}
