// Shifts the IDs in exported access lists and file capabilities from one host's ranges to
// another's.

pub module

must be proved
must only panic explicitly

import ./core/id_map
import ./core/mapping

pub type Id = id_map.Id
pub type Range = id_map.Range
pub type RangeProblem = id_map.RangeProblem
pub type IdKind = mapping.IdKind
pub type Mapping = mapping.Mapping
pub type BadMapping = mapping.BadMapping
