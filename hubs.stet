// Places one or several linked hubs so that the total weighted straight-line distance is least.

pub module

import ./solver/problem as problems

pub type End = problems.End
pub type Link = problems.Link
pub type Problem = problems.Problem
pub type Invalid = problems.Invalid
