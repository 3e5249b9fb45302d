// A team, before and after it goes in, and when it has to turn back.

import ./air { Air, Sample, planned_rate }
import ./building { Walk, outside }
import ./procedure { Procedure }
import ./units { Bar, Place, Seconds, Tally, TeamId }

// A person and their breathing set, while they're outside.
pub data Wearer {
  tally: Tally,
  bar: Bar,
  // The cylinder's water capacity, such as 6800 for a 6.8 litre one.
  cylinder_ml: u16,
  // The breathing rate to plan for. Readings can raise it, but never lower it.
  litres_per_minute: u16,
}

pub fn Wearer.has_rate(self) -> Bool { @cylinder_ml > 0 and @litres_per_minute > 0 }

// A team that's outside, and isn't using its air.
pub data Crew { team: TeamId, wearers: List<Wearer> }

pub fn Crew.has(self, tally: Tally) -> Bool { @wearers.any(wearer => wearer.tally == tally) }

// Nobody goes in alone, or stands by alone.
const min_team_size = 2

// Whether it's fit to go in, and so also to stand by.
pub fn Crew.is_ready(self, procedure: Procedure) -> Bool {
  @wearers.size >= min_team_size and @wearers.all(wearer => wearer.bar >= procedure.entry_bar)
}

pub data Member { tally: Tally, air: Air }

// A team's turn at a job. Turns are numbered in the order that they were assigned.
pub data Turn { place: Place, number: Size }

pub fn Turn.comes_after(self, other: Turn) -> Bool {
  @place == other.place and @number > other.number
}

// A team that has gone in. It lasts until its last member is checked out.
pub data Team {
  id: TeamId,
  members: List<Member>,
  // The team that it was sent to help, if it's a relief team.
  relieves: TeamId?,
  // None until it's assigned to a job. It keeps this when the job is closed.
  turn: Turn? = none,
  // The last checkpoint that it passed.
  place: Place = outside,
  // When it reported that, or else when it went in.
  passed_at: Seconds,
  // The last one other than the outside, or the outside if it has passed no other.
  last_inside: Place = outside,
  // The radio checks that it has missed since it last gave a reading or passed a checkpoint.
  missed_checks: Size = 0,
  // When the first of its members was checked out. None while it's whole.
  split_at: Seconds? = none,
} where members.size > 0

// Whether this is the crew as it goes in: at the door, with each person's air running from `now` at
// their planned rate, and from the pressure that they last showed.
pub spec fn Team.starts_as(self, crew: Crew, now: Seconds) -> Bool {
  @id == crew.team
    and @place == outside
    and @passed_at == now
    and @last_inside == outside
    and @missed_checks == 0
    and @split_at is none
    and @members.size == crew.wearers.size
    and every index, wearer in crew.wearers {
      wearer.has_rate()
        and @members[index].tally == wearer.tally
        and @members[index].air.starts_at(
          now,
          wearer.bar,
          planned_rate(wearer.litres_per_minute, wearer.cylinder_ml),
        )
    }
}

// Starts the crew's air running.
pub fn Team.new(crew: Crew, now: Seconds, relieves: TeamId? = none) -> Team {
  require crew.wearers.size > 0
  proved require every wearer in crew.wearers { wearer.has_rate() }

  claim result.starts_as(crew, now), result.relieves == relieves, result.turn is none

  members = crew.wearers.map(wearer => {
    rate = planned_rate(wearer.litres_per_minute, wearer.cylinder_ml)
    Member { tally: wearer.tally, air: Air.new(Sample { at: now, bar: wearer.bar }, rate) }
  })

  Team { id: crew.team, members, relieves, passed_at: now }
}

pub fn Team.has(self, tally: Tally) -> Bool { @members.any(member => member.tally == tally) }

pub fn Team.is_out_of_contact(self, procedure: Procedure) -> Bool {
  @missed_checks >= procedure.missed_check_limit
}

// The grace allows for the time between two ordinary check-outs.
pub fn Team.has_left_behind(self, procedure: Procedure, now: Seconds) -> Bool {
  @split_at is some(since) and Int(now) - since >= procedure.reading_grace
}

// How long a relief team needs, from being called to reaching a team that's `way_out` away.
pub fn relief_seconds(procedure: Procedure, way_out: Walk) -> Int {
  procedure.relief_delay + way_out
}

// Returns the last second at which someone can start back. It leaves them air for the way out and
// then for a relief team's arrival, on top of their reserve.
pub fn Member.turn_back_at(self, procedure: Procedure, way_out: Walk) -> Int {
  @air.lasts_until(procedure.reserve_bar) - way_out - relief_seconds(procedure, way_out)
}

// Returns the member who will be down to their reserve first. In a tie, it's the first listed.
pub fn Team.first_to_leave(self, procedure: Procedure) -> read Member {
  @members.min_by(member => member.air.lasts_until(procedure.reserve_bar)) else never
}

// The clock isn't an argument, so waiting can't move this time.
pub fn Team.turn_back_at(self, procedure: Procedure, way_out: Walk) -> Int {
  // **Turn-back.** It's the time of whichever member has to leave first.
  claim every member in @members { result <= member.turn_back_at(procedure, way_out) }
  claim any member in @members { result == member.turn_back_at(procedure, way_out) }

  // Nobody is into their reserve after walking out, and then waiting for relief to get ready and
  // walk in. A second later, somebody would be.
  spec rescued_at = result + way_out + procedure.relief_delay + way_out
  spec reserve = procedure.reserve_bar * 1000
  claim every member in @members { member.air.millibars_at(rescued_at) >= reserve }
  claim any member in @members { member.air.millibars_at(rescued_at + 1) < reserve }

  @first_to_leave(procedure).turn_back_at(procedure, way_out)
}

// Returns the last second at which no member is into their reserve.
pub fn Team.reserve_at(self, procedure: Procedure) -> Int {
  @first_to_leave(procedure).air.lasts_until(procedure.reserve_bar)
}

// Returns the last second at which relief can be called, and still arrive by `reserve_at`. A team
// that turned back on time has had its whole way out by then.
pub fn Team.relief_due_at(self, procedure: Procedure, way_out: Walk) -> Int {
  @reserve_at(procedure) - relief_seconds(procedure, way_out)
}
