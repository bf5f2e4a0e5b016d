// Offers teacher absences to substitutes in timed waves, without double booking anyone.
//
// Make a Desk, pass each Event to its `apply`, and send the Messages that it returns. Whenever the
// time that `next_wake` gives has come, apply a tick.

pub module

// A panic would stop the office's program partway through an event, so every lookup is proved.
must only panic explicitly

import ./desk
import ./jobs
import ./messages
import ./roster
import ./spans
import ./vacancies
import ./waves

pub type Desk = desk.Desk
pub type Policy = waves.Policy
pub type WaveTime = waves.WaveTime
pub type GroupSize = waves.GroupSize

// What goes in.
pub type Event = desk.Event
pub type Span = spans.Span
pub type Substitute = roster.Substitute
pub type Job = jobs.Job
pub type Parts = jobs.Parts
pub type Absence = vacancies.Absence
pub type Reply = messages.Reply
pub type Choice = messages.Choice
pub type OfferId = messages.OfferId

// What comes out.
pub type Message = messages.Message
pub type Answer = messages.Answer
pub type Reason = messages.Reason
pub type Obstacle = roster.Obstacle
pub type State = vacancies.State
pub type Outcome = desk.Outcome
pub type Problem = desk.Problem
pub type Refusal = desk.Refusal

// What a desk lets its caller read.
pub type Offer = vacancies.Offer
pub type Past = vacancies.Past
pub type Person = roster.Person
pub type Status = vacancies.Status
pub type Vacancy = vacancies.Vacancy
pub type Wave = vacancies.Wave
