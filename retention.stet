// Works out which files may be destroyed, and what a change of rules would alter.

pub module

import ./engine/archive
import ./engine/history
import ./engine/links
import ./engine/rules
import ./engine/schedule
import ./engine/verdict
import ./engine/vocabulary

pub type DisposalDate = verdict.DisposalDate

pub type Archive = archive.Archive
pub type Event = history.Event
pub type Kind = history.Kind
pub type Hold = history.Hold
pub type Contradiction = history.Contradiction
pub type Conflict = history.Conflict
pub type UnknownName = vocabulary.UnknownName
pub type UnknownFile = links.UnknownFile

pub type Rule = rules.Rule
pub type Period = rules.Period
pub type BadRule = rules.BadRule
pub type Flaw = rules.Flaw

pub type Schedule = schedule.Schedule
pub type Verdict = verdict.Verdict
pub type Disposal = verdict.Disposal
pub type Wait = verdict.Wait
pub type Problem = verdict.Problem
pub type Support = verdict.Support
pub type Keeping = verdict.Keeping

pub type Comparison = schedule.Comparison
pub type Move = schedule.Move
