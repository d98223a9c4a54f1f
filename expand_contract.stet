// Breaks an incompatible record change into phases that a live service can roll through, and
// supplies the record adapters for each phase.

pub module

import ./changes
import ./phases
import ./plans
import ./records

pub type Value = records.Value
pub type Values = records.Values
pub type Record = records.Record
pub type Change = changes.Change
pub type Separator = changes.Separator
pub type Form = phases.Form
pub type Phase = phases.Phase
pub type Plan = plans.Plan
pub type PlanError = plans.PlanError
pub type RecordError = plans.RecordError
pub type Counts = phases.Counts
pub type Decision = phases.Decision
pub type Reason = phases.Reason
pub type RecordState = plans.RecordState
pub type Step = plans.Step
pub type RollbackCounts = phases.RollbackCounts
pub type RollbackDecision = phases.RollbackDecision
pub type RollbackStep = plans.RollbackStep
