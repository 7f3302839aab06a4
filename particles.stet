// Corrects an optical particle counter's counts for coincidence loss.

pub module

must not panic

import ./coincidence
import ./counts

pub type Positive = coincidence.Positive

pub type Beam = coincidence.Beam
pub type Correction<n> = coincidence.Correction<n>
pub type Counts<n> = counts.Counts<n>
