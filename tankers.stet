// Shares a fire brigade group's vehicles and crews among requests from other districts, while its
// own towns keep their cover. Build or read a Group, `plan` it, and `report` the Draft.
pub module

import ./src/draft
import ./src/group
import ./src/planner
import ./src/promises
import ./src/report as layout

// What the group officer supplies.
pub type Group = group.Group
pub type Rules = group.Rules
pub type Station = group.Station
pub type Town = group.Town
pub type FurtherNeed = group.FurtherNeed
pub type Vehicle = group.Vehicle
pub type Volunteer = group.Volunteer
pub type Request = group.Request
pub type Mistake = group.Mistake

pub type Name = group.Name
pub type Amount = group.Amount
pub type Positive = group.Positive
pub type CrewSize = group.CrewSize

// What he gets back.
pub type Draft = draft.Draft
pub type Unmet = draft.Unmet
pub type Obstacle = draft.Obstacle
pub type VehicleShortage = draft.VehicleShortage
pub type Blockers = draft.Blockers
pub type Assignment = draft.Assignment
pub type Duty = draft.Duty
pub type Member = draft.Member
pub type Role = draft.Role
pub type Cover = draft.Cover
pub type Status = draft.Status

pub const leader_skill: Str = group.leader_skill
pub const default_effort: Amount = planner.default_effort

// Takes the requests in order of rank, and meets each one that can be met along with those before
// it. `effort` is how many dead ends each search may try.
pub fn plan(group: Group, effort: Amount = default_effort) -> Draft fails Mistake {
  claim if succeeds { promises.all_kept(group, result) }
  claim if succeeds { promises.obstacles_are_complete(group, result) }
  claim if succeeds { promises.bystanders_keep_crews(group, result.assignments) }
  claim if succeeds { promises.unknown_kinds_are_reported(group, result.cover) }

  planner.plan(group, effort)
}

// The draft as plain text, for the group officer to read and approve.
pub fn report(draft: Draft) -> Text { layout.text(draft) }
