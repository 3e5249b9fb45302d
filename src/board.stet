// The entry control board: who is waiting, who is inside, and what's known about them.

import ./air { Sample }
import ./building { Building, outside }
import ./procedure { Procedure }
import ./report { Assignment, Checkpoint, Correction, Dispatch, Job, Reading, Refusal, Report }
import ./team { Crew, Member, Team, Turn, Wearer }
import ./units { PassageId, Place, Seconds, Tally, TeamId }

pub type Board {
  pub readonly building: Building,
  pub readonly procedure: Procedure,
  pub readonly now: Seconds = 0,
  // In the order that they checked in.
  pub readonly waiting: List<Crew> = [],
  // In the order that they went in.
  pub readonly inside: List<Team> = [],
  // Those that are open, in the order that they were opened.
  pub readonly jobs: List<Job> = [],
  turns_assigned: Size = 0,
}
  claim every crew in @waiting {
    every wearer in crew.wearers { wearer.has_rate() }
  }
  claim every team in @inside {
    @building.has_place(team.place) and @building.has_place(team.last_inside)
  }
  claim every i, job in @jobs {
    @building.has_place(job.place) and every other in @jobs[..i] { other.place != job.place }
  }
  // **Jobs.** Of any two turns, one was assigned later.
  claim every team in @inside {
    if team.turn is some(turn) {
      turn.number < @turns_assigned
        and every other in @inside { other.id == team.id or other.turn?.number != turn.number }
    }
  }
  // **Missing readings.** No estimate starts from a time that hasn't come yet.
  claim every team in @inside {
    every member in team.members { member.air.latest.at <= @now }
  }
  // **Once only.** No team or person is on the board twice, so nobody stands by for themselves.
  claim every i, crew in @waiting {
    has_no_repeat(crew.wearers.map(wearer => wearer.tally)) and every other in @waiting[..i] {
      other.team != crew.team and every wearer in crew.wearers { not other.has(wearer.tally) }
    }
  }
  claim every i, team in @inside {
    has_no_repeat(team.members.map(member => member.tally)) and every other in @inside[..i] {
      other.id != team.id and every member in team.members { not other.has(member.tally) }
    }
  }
  claim every team in @inside {
    every crew in @waiting {
      crew.team != team.id and every member in team.members { not crew.has(member.tally) }
    }
  }
  // **Standby.** Whenever a team goes in, another is left outside, with at least two people who
  // all have the entry pressure.
  claim every method {
    every team in @inside {
      @has_standby() or any was in old @inside { was.id == team.id }
    }
  }
  // **On the board.** Only checking out takes anyone off. `apply` says when it does that.
  claim every method except [check_out, apply] {
    every tally: Tally {
      if (old self).lists(tally) { @lists(tally) }
    }
  }

spec fn has_no_repeat(tallies: [Tally]) -> Bool {
  every j in 0..tallies.size {
    every i in 0..j { tallies[i] != tallies[j] }
  }
}

pub spec fn Board.lists(self, tally: Tally) -> Bool {
  (any crew in @waiting {
    any wearer in crew.wearers { wearer.tally == tally }
  })
    or any team in @inside {
      any member in team.members { member.tally == tally }
    }
}

// Whether all that the turn-back times are worked out from is the same on both boards.
pub spec fn Board.has_same_times(self, other: Board) -> Bool {
  identical(@building, other.building)
    and @procedure == other.procedure
    and @inside.size == other.inside.size
    and every index, team in @inside {
      team.place == other.inside[index].place
        and identical(team.members, other.inside[index].members)
    }
}

// Whether nothing but the clock differs between the two boards.
pub spec fn Board.differs_only_in_time(self, other: Board) -> Bool {
  identical(@building, other.building)
    and @procedure == other.procedure
    and @waiting == other.waiting
    and identical(@inside, other.inside)
    and @jobs == other.jobs
}

// Whether the teams inside are as an accepted report should leave them, given the board before.
// Each has just been sent in, or was inside already, and only its last check-out takes one away.
pub spec fn Board.follows_inside(self, before: Board, report: Report) -> Bool {
  (every team in @inside {
    if before.sends_in(report, team.id) {
      team.relieves == (if report is :sent_to_relieve(dispatch) { dispatch.relieves } else { none })
        and any crew in before.waiting { team.starts_as(crew, @now) }
    } else {
      any was in before.inside { team_follows(was, team, report, @now) }
    }
  })
    and (every crew in before.waiting {
      if before.sends_in(report, crew.team) { @is_inside(crew.team) }
    })
    and every was in before.inside {
      @is_inside(was.id) or every member in was.members { report == :checked_out(member.tally) }
    }
}

spec fn Board.sends_in(self, report: Report, id: TeamId) -> Bool {
  report == :sent_in(id)
    or report is :sent_to_relieve(dispatch) and dispatch.team == id
    or report is :assigned(assignment) and assignment.team == id and not @is_inside(id)
}

// Whether everyone who waits outside is as they checked in, with the pressure that they last gave.
pub spec fn Board.follows_outside(self, before: Board, report: Report) -> Bool {
  every crew in @waiting {
    report == :checked_in(crew) or any earlier in before.waiting {
      earlier.team == crew.team and every wearer in crew.wearers {
        any was in earlier.wearers { wearer_follows(was, wearer, report) }
      }
    }
  }
}

// Whether the open jobs, and the teams' turns at them, are as an accepted report should leave them.
pub spec fn Board.follows_jobs(self, before: Board, report: Report) -> Bool {
  jobs = match report {
    :job_opened(job) => before.jobs + [job]
    :job_closed(place) => before.jobs.filter(job => job.place != place)
    else => before.jobs
  }

  @jobs == jobs and every team in @inside {
    if report is :assigned(assignment) and assignment.team == team.id {
      team.turn is some(turn) and turn.place == assignment.place and every was in before.inside {
        if was.turn is some(earlier) { earlier.number < turn.number }
      }
    } else if before.sends_in(report, team.id) {
      team.turn is none
    } else {
      any was in before.inside { was.id == team.id and was.turn == team.turn }
    }
  }
}

spec fn wearer_follows(before: Wearer, after: Wearer, report: Report) -> Bool {
  if report is :reading(reading) and reading.tally == before.tally {
    after == Wearer { ..before, bar: reading.bar }
  } else {
    after == before
  }
}

spec fn team_follows(before: Team, after: Team, report: Report, now: Seconds) -> Bool {
  (place, passed_at) = if report is :passed(checkpoint) and checkpoint.team == before.id {
    (checkpoint.place, now)
  } else {
    (before.place, before.passed_at)
  }

  last_inside = match report {
    :passed(checkpoint) if checkpoint.team == before.id and place != outside => place
    else => before.last_inside
  }

  missed_checks = match report {
    :missed_check(id) if id == before.id => before.missed_checks + 1
    :passed(checkpoint) if checkpoint.team == before.id => 0
    :reading(reading) if before.has(reading.tally) => 0
    else => before.missed_checks
  }

  // **Left behind.** The count starts at the first check-out, and nothing ends or restarts it.
  split_at = match report {
    :checked_out(tally) if before.has(tally) and before.split_at is none => some(now)
    else => before.split_at
  }

  after.id == before.id
    and after.relieves == before.relieves
    and after.place == place
    and after.passed_at == passed_at
    and after.last_inside == last_inside
    and after.missed_checks == missed_checks
    and after.split_at == split_at
    and (every was in before.members { after.has(was.tally) or report == :checked_out(was.tally) })
    and every member in after.members {
      any was in before.members { member_follows(was, member, report, now) }
    }
}

// Only a person's own reading, or its correction, changes their estimate. A reading counts from
// when it came, and a correction changes only the reading whose time it gives.
spec fn member_follows(before: Member, after: Member, report: Report, now: Seconds) -> Bool {
  after.tally == before.tally
    and if report is :reading(reading) and reading.tally == before.tally {
      after.air.follows(before.air, Sample { at: now, bar: reading.bar })
    } else if report is :reading_corrected(correction) and correction.tally == before.tally {
      after.air.corrects(before.air, Sample { at: correction.read_at, bar: correction.bar })
    } else {
      identical(after.air, before.air)
    }
}

pub spec fn Board.is_fit(self, crew: Crew) -> Bool {
  crew.wearers.size >= 2 and every wearer in crew.wearers { wearer.bar >= @procedure.entry_bar }
}

pub spec fn Board.has_standby(self) -> Bool {
  any crew in @waiting { @is_fit(crew) }
}

pub spec fn Board.may_send(self, id: TeamId) -> Bool {
  (any crew in @waiting { crew.team == id and @is_fit(crew) })
    and any crew in @waiting { crew.team != id and @is_fit(crew) }
}

// Whether a report is fair. A board that refused everything would keep all of its other claims.
pub spec fn Board.accepts(self, report: Report) -> Bool {
  match report {
    :checked_in(crew) => crew.wearers.size > 0
      and not @is_inside(crew.team)
      and (every other in @waiting { other.team != crew.team })
      and has_no_repeat(crew.wearers.map(wearer => wearer.tally))
      and every wearer in crew.wearers {
        wearer.cylinder_ml > 0 and wearer.litres_per_minute > 0 and not @lists(wearer.tally)
      }
    :sent_in(id) => @may_send(id)
    :sent_to_relieve(dispatch) => @may_send(dispatch.team) and @is_inside(dispatch.relieves)
    :reading(reading) => @lists(reading.tally) and every team in @inside {
      every member in team.members {
        member.tally != reading.tally or reading.bar < member.air.latest.bar
      }
    }
    :passed(checkpoint) => @is_inside(checkpoint.team) and @building.has_place(checkpoint.place)
    :missed_check(id) => @is_inside(id)
    :blocked(id) | :cleared(id) => id < @building.passages.size
    :checked_out(tally) => @lists(tally)
    :job_opened(job) => @building.has_place(job.place)
      and job.place != outside
      and job.work_seconds > 0
      and not @has_job(job.place)
    :assigned(assignment) => @has_job(assignment.place)
      and (@may_send(assignment.team) or any team in @inside {
        team.id == assignment.team and team.relieves is none and team.turn is none
      })
    :job_closed(place) => @has_job(place)
    :reading_corrected(correction) => any team in @inside {
      any member in team.members {
        member.tally == correction.tally
          and member.air.latest.at == correction.read_at
          and member.air.previous_bar() is some(bar)
          and correction.bar < bar
      }
    }
  }
}

pub fn Board.new(take building: Building, procedure: Procedure) -> Board {
  Board { building, procedure }
}

pub fn Board.has(self, tally: Tally) -> Bool {
  @waiting.any(crew => crew.has(tally)) or @inside.any(team => team.has(tally))
}

pub fn Board.is_inside(self, id: TeamId) -> Bool { @inside.any(team => team.id == id) }

pub fn Board.has_job(self, place: Place) -> Bool { @jobs.any(job => job.place == place) }

// Returns the teams that are outside and fit to go in, longest waiting first.
pub fn Board.standby_teams(self) -> List<TeamId> {
  claim if result.size > 1 {
    every id in result { @may_send(id) }
  }

  @waiting.filter(crew => crew.is_ready(@procedure)).map(crew => crew.team)
}

pub fn Board.is_anyone_ready(self) -> Bool { @waiting.any(crew => crew.is_ready(@procedure)) }

pub fn Board.advance(edit self, now: Seconds) fails Refusal {
  claim identical(self, Board { ..old self, now: if succeeds { now } else { old @now } })

  if now < @now { fail :clock_went_back }
  @now = now
}

pub fn Board.apply(edit self, report: Report) fails Refusal {
  claim succeeds == (old self).accepts(report)
  claim if fails { identical(self, old self) }

  // **On the board.**
  claim every tally: Tally {
    if (old self).lists(tally) { @lists(tally) or report == :checked_out(tally) }
  }

  claim if succeeds and report is :checked_out(tally) { not @lists(tally) }
  claim if succeeds and report is :checked_in(crew) {
    every wearer in crew.wearers { @lists(wearer.tally) }
  }

  // **Missing readings.** Silence moves no turn-back time, and an estimate of someone's air is only
  // changed by a reading of their own, which counts from when it came, or by its correction.
  claim if report is :missed_check(_) { @has_same_times(old self) }
  claim if succeeds { @follows_inside(old self, report) }
  claim if succeeds { @follows_outside(old self, report) }

  // **Jobs.**
  claim if succeeds { @follows_jobs(old self, report) }

  match report {
    :checked_in(crew) => @check_in(crew)
    :sent_in(id) => @send_in(id, none)
    :sent_to_relieve(dispatch) => @send_relief(dispatch)
    :reading(reading) => @record(reading)
    :passed(checkpoint) => @move(checkpoint)
    :missed_check(id) => @inside[@find_inside(id)].missed_checks += 1
    :blocked(id) => @set_blocked(id, true)
    :cleared(id) => @set_blocked(id, false)
    :checked_out(tally) => @check_out(tally)
    :job_opened(job) => @open_job(job)
    :assigned(assignment) => @assign(assignment)
    :job_closed(place) => @close_job(place)
    :reading_corrected(correction) => @correct(correction)
  }
}

fn Board.check_in(edit self, crew: Crew) fails Refusal {
  claim succeeds == (old self).accepts(:checked_in(crew))
  claim @waiting == if succeeds { old @waiting + [crew] } else { old @waiting }

  if crew.wearers.is_empty() { fail :empty_team }
  if @is_inside(crew.team) or @waiting.any(other => other.team == crew.team) { fail :team_on_board }
  for index, wearer in crew.wearers {
    tally = wearer.tally
    is_repeated = crew.wearers[..index].any(earlier => earlier.tally == tally)
    if is_repeated or @has(tally) { fail :tally_on_board(tally) }
    if not wearer.has_rate() { fail :bad_wearer(tally) }
  }

  @waiting.push(crew)
}

fn Board.send_in(edit self, id: TeamId, relieves: TeamId?) fails Refusal {
  index = @waiting.find_where(crew => crew.team == id) else fail Refusal.team_not_waiting
  if not @waiting[index].is_ready(@procedure) { fail :team_not_ready }
  if not @waiting.any(crew => crew.team != id and crew.is_ready(@procedure)) { fail :no_standby }

  @inside.push(Team.new(@waiting.remove(index), @now, relieves))
}

fn Board.send_relief(edit self, dispatch: Dispatch) fails Refusal {
  if not @is_inside(dispatch.relieves) { fail :team_not_inside }
  @send_in(dispatch.team, dispatch.relieves)
}

fn Board.find_inside(self, id: TeamId) -> Size fails Refusal {
  @inside.find_where(team => team.id == id) else fail Refusal.team_not_inside
}

fn Board.record(edit self, reading: Reading) fails Refusal {
  claim succeeds == (old self).accepts(:reading(reading))
  claim if fails { identical(self, old self) }
  claim if succeeds { @follows_inside(old self, :reading(reading)) }
  claim if succeeds { @follows_outside(old self, :reading(reading)) }

  // Outside, a cylinder can be changed, so a higher reading is as good as a lower one.
  for edit crew in @waiting {
    edit wearer = crew.wearers.first_where(each => each.tally == reading.tally) else continue
    wearer.bar = reading.bar
    return
  }

  for edit team in @inside {
    edit member = team.members.first_where(each => each.tally == reading.tally) else continue
    if not member.air.believes(reading.bar) { fail :doubtful_reading }
    member.air.record(Sample { at: @now, bar: reading.bar })
    team.missed_checks = 0
    return
  }

  fail :unknown_tally
}

// This comes from the officer, so the team hasn't been heard from, and its missed checks stand.
fn Board.correct(edit self, correction: Correction) fails Refusal {
  claim succeeds == (old self).accepts(:reading_corrected(correction))
  claim if fails { identical(self, old self) }
  claim if succeeds { @follows_inside(old self, :reading_corrected(correction)) }

  for edit team in @inside {
    edit member = team.members.first_where(each => each.tally == correction.tally) else continue
    previous = member.air.previous_bar() else fail Refusal.nothing_to_correct
    if correction.read_at != member.air.latest.at { fail :not_latest_reading }
    if correction.bar >= previous { fail :doubtful_reading }
    member.air.correct(Sample { at: correction.read_at, bar: correction.bar })
    return
  }

  if @has(correction.tally) { fail :nothing_to_correct }
  fail :unknown_tally
}

// Any place is believed, since a team may have passed other checkpoints unheard.
fn Board.move(edit self, checkpoint: Checkpoint) fails Refusal {
  index = @find_inside(checkpoint.team)
  if not @building.has_place(checkpoint.place) { fail :unknown_place }
  edit team = @inside[index]
  team.place = checkpoint.place
  team.passed_at = @now
  if checkpoint.place != outside { team.last_inside = checkpoint.place }
  team.missed_checks = 0
}

fn Board.set_blocked(edit self, id: PassageId, is_blocked: Bool) fails Refusal {
  if not @building.has_passage(id) { fail :unknown_passage }
  @building.set_blocked(id, is_blocked)
}

// A team leaves the board with its last member.
fn Board.check_out(edit self, tally: Tally) fails Refusal {
  claim every other: Tally {
    if other != tally and (old self).lists(other) { @lists(other) }
  }

  if @waiting.find_where(crew => crew.has(tally)) is some(index) {
    @waiting[index].wearers.retain(wearer => wearer.tally != tally)
    if @waiting[index].wearers.is_empty() { _ = @waiting.remove(index) }
    return
  }

  index = @inside.find_where(team => team.has(tally)) else fail Refusal.unknown_tally
  others = @inside[index].members.filter(member => member.tally != tally)
  if others.is_empty() {
    _ = @inside.remove(index)
  } else {
    @inside[index].members = others
    @inside[index].split_at = @inside[index].split_at else @now
  }
}

fn Board.open_job(edit self, job: Job) fails Refusal {
  if not @building.has_place(job.place) { fail :unknown_place }
  if job.place == outside or job.work_seconds == 0 or @has_job(job.place) { fail :bad_job }
  @jobs.push(job)
}

// The board doesn't know who has been called out, so the drill refuses those teams first.
fn Board.assign(edit self, assignment: Assignment) fails Refusal {
  if not @has_job(assignment.place) { fail :unknown_job }
  if not @is_inside(assignment.team) { @send_in(assignment.team, none) }

  edit team = @inside[@find_inside(assignment.team)]
  if team.relieves is not none or team.turn is not none { fail :team_not_free }
  team.turn = Turn { place: assignment.place, number: @turns_assigned }
  @turns_assigned += 1
}

fn Board.close_job(edit self, place: Place) fails Refusal {
  if not @has_job(place) { fail :unknown_job }
  @jobs.retain(job => job.place != place)
}
