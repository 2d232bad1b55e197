// Shares a plenary sitting's time among agenda items, political groups and speakers.
//
// Open a Sitting from a Plan, apply each Event as it happens, and make a Report at any point.
pub module

import ./src/calls
import ./src/events
import ./src/plan
import ./src/report
import ./src/shares
import ./src/sitting
import ./src/slots

pub type Sitting = sitting.Sitting

// What the staff supply.
pub type Plan = plan.Plan
pub type Group = plan.Group
pub type Item = plan.Item
pub type Member = plan.Member
pub type Request = plan.Request
pub type Rules = plan.Rules
pub type Interpretation = plan.Interpretation
pub type Replies = plan.Replies
pub type Timing = plan.Timing
pub type Floor = plan.Floor
pub type PlanError = plan.PlanError
pub type Kind = plan.Kind

// What happens during the sitting.
pub type Event = events.Event
pub type Speech = events.Speech
pub type Mention = events.Mention
pub type Yield = events.Yield
pub type Refusal = events.Refusal

// What comes back.
pub type Report = report.Report
pub type GroupTime = report.GroupTime
pub type ReservedTime = report.ReservedTime
pub type Debate = report.Debate
pub type Turn = report.Turn
pub type Waiting = report.Waiting
pub type Purpose = calls.Purpose
pub type Lack = slots.Lack

// The values in their fields.
pub type Name = plan.Name
pub type Count = plan.Count
pub type Positive = plan.Positive
pub type Seconds = shares.Seconds
