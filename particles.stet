// Corrects an optical particle counter's counts for coincidence loss.

pub module

must not panic

import ./coincidence
import ./counts
import ./hour

pub type Positive = coincidence.Positive

pub type Beam = coincidence.Beam
pub type Correction<n> = coincidence.Correction<n>
pub type Counts<n> = counts.Counts<n>
pub type Hour<n> = hour.Hour<n>
pub type MinGoodMinutes = hour.MinGoodMinutes
pub type Minute<n> = hour.Minute<n>
pub type Outcome<n> = hour.Outcome<n>
pub type Settings = hour.Settings
