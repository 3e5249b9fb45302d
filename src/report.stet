// What the simulator tells the library, and why it may be refused.

import ./team { Crew }
import ./units { Bar, PassageId, Place, Seconds, Tally, TeamId }

pub data Reading { tally: Tally, bar: Bar }

pub data Correction {
  tally: Tally,
  // The right figure.
  bar: Bar,
  // The second of the reading that it's for.
  read_at: Seconds,
}

pub data Checkpoint { team: TeamId, place: Place }

pub data Dispatch { team: TeamId, relieves: TeamId }

// Work that has to be kept up at one place, by one team after another.
pub data Job {
  // This also names the job.
  place: Place,
  // The least stay that's worth sending a team for.
  work_seconds: Seconds,
}

pub data Assignment { team: TeamId, place: Place }

pub type Report =
  // A team has put its tallies on the board, and waits outside.
  | checked_in(Crew)
  // The officer sends a waiting team in. It may only go if this is accepted.
  | sent_in(TeamId)
  // The same, to help a team that's inside. A relief team needs a standby team too.
  | sent_to_relieve(Dispatch)
  // What one person's gauge shows, whether they're inside or waiting.
  | reading(Reading)
  // A team has reached a checkpoint. Reaching place 0, outside, doesn't check anyone out.
  | passed(Checkpoint)
  // A team didn't answer the radio.
  | missed_check(TeamId)
  | blocked(PassageId)
  | cleared(PassageId)
  // One person has collected their tally, and leaves the board.
  | checked_out(Tally)
  | job_opened(Job)
  // A team is put on the job at a place. If it's waiting, this sends it in, as `sent_in` would.
  | assigned(Assignment)
  // The job at a place is over, and its teams are called out.
  | job_closed(Place)
  // The right figure for a person's latest accepted reading since going in, which keeps its time.
  | reading_corrected(Correction)

pub type Refusal =
  // The time is earlier than that of a previous call.
  | clock_went_back
  | empty_team
  // A team with this number is on the board already.
  | team_on_board
  // This tally is on the board already, or is listed twice.
  | tally_on_board(Tally)
  // This person's cylinder size or breathing rate is 0.
  | bad_wearer(Tally)
  | unknown_tally
  | unknown_place
  | unknown_passage
  // The reading isn't lower than that person's last one, so it counts as missing. Or a correction
  // isn't lower than their pressure before the reading that it corrects.
  | doubtful_reading
  // No team with this number is inside.
  | team_not_inside
  // No team with this number is waiting outside.
  | team_not_waiting
  // The team has only one member, or one of them is under the entry pressure.
  | team_not_ready
  // No other team outside is ready.
  | no_standby
  // The job is at the outside, its stay is 0, or its place has an open job already.
  | bad_job
  // The team is inside, and has been called out, went in as relief, or has a job already.
  | team_not_free
  // No job is open at this place.
  | unknown_job
  // The person is waiting outside, or has had no reading accepted since going in.
  | nothing_to_correct
  // A correction's time isn't that of the person's latest accepted reading.
  | not_latest_reading
