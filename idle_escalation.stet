// Moves unused cloud resources through warning, stopping and deletion. This is what other projects
// import. Keep one Tracker, which can be saved as JSON, and each day:
//
//     decisions = tracker.run(policy, feed, today)
//     report = Report(decisions, policy, today)
pub module

import ./src/cases
import ./src/feed
import ./src/policy
import ./src/replies
import ./src/report
import ./src/spans
import ./src/staff
import ./src/stages
import ./src/tracker
import ./src/usage

pub type Tracker = tracker.Tracker

// The policy.
pub type Policy = policy.Policy
pub type Idleness = policy.Idleness
pub type Thresholds = policy.Thresholds
pub type Amount = policy.Amount
pub type Days = policy.Days
pub type Delay = policy.Delay

// A day's feed.
pub type Feed = feed.Feed
pub type Resource = feed.Resource
pub type ResourceId = feed.ResourceId
pub type Money = feed.Money
pub type Cost = feed.Cost
pub type Attachment = feed.Attachment
pub type Reading = usage.Reading
pub type Person = staff.Person
pub type Change = staff.Change
pub type Position = staff.Position
pub type Departure = staff.Departure
pub type Reply = feed.Reply
pub type Snooze = feed.Snooze
pub type HandOver = feed.HandOver

// What a run decides for each resource and each reply.
pub type Decisions = tracker.Decisions
pub type Outcome = cases.Outcome
pub type Status = cases.Status
pub type Step = stages.Step
pub type Message = stages.Message
pub type NoticeKind = stages.NoticeKind
pub type Action = stages.Action
pub type Progress = stages.Progress
pub type Notice = stages.Notice
pub type Gaps = spans.Gaps
pub type Span = spans.Span
pub type Answer = replies.Answer
pub type Refusal = replies.Refusal

// Why a run fails.
pub type NotAfterLastRun = tracker.NotAfterLastRun
pub type InvalidFeed = feed.InvalidFeed
pub type NeverJoined = staff.NeverJoined
pub type DeadlinePastCalendar = stages.DeadlinePastCalendar

// The report.
pub type Report = report.Report
pub type NoticeDue = report.NoticeDue
pub type ActionDue = report.ActionDue
pub type Group = report.Group
pub type MissingDays = report.MissingDays
pub type Totals = report.Totals
pub type OwnerCost = report.OwnerCost
