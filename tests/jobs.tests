// Keeping a job going: when the next team is called for, which is offered, and handing over.

import /drill { Drill }
import /src/building { Leg, Passage, Route, outside }
import /src/fixtures {
  Rooms, assigned, cellar, cellar_steps, front_door, hall, hallway, house, job_opened,
  ordinary_sets, out_of_cellar, pair, passages_of, passed, reading, round_by_yard, sent_to_relieve,
  side_gate, small_sets, stairs, to_hall, to_yard, usual, yard,
}
import /src/procedure { Procedure }
import /src/team { Crew, Wearer }
import /src/units { TeamId }
import /src/withdrawal { called_out }
import ./drills {
  call_to_take_over, calls_except_readings, go_silent, relieve, start_rescue, take_over,
  three_waiting, two_waiting, way_ahead, with_job, with_teams, withdraw, withdrawals,
}
import ./generated { CylinderSize, Litres, Move }

const out_of_hall: Route = Route { legs: [Leg { passage: front_door, to: outside }], seconds: 30 }
const out_of_yard: Route = Route { legs: [Leg { passage: side_gate, to: outside }], seconds: 60 }

// Returns the first job's current team and due time.
fn Drill.cover(self) -> (TeamId?, Int?) {
  job = @status().jobs[0]
  (job.current_team, job.due_at)
}

test "a job needs a place inside that has none, and a stay" {
  var drill = with_teams([])
  drill.report(0, job_opened(cellar, 300))
  expect drill.report(0, job_opened(cellar, 300)) fails :bad_job
  expect drill.report(0, job_opened(outside, 300)) fails :bad_job
  expect drill.report(0, job_opened(yard, 0)) fails :bad_job
  expect drill.report(0, job_opened(5, each(u32(0), 300))) fails :unknown_place
  expect drill.report(0, :job_closed(each(yard, 5))) fails :unknown_job
  expect drill.report(0, assigned(1, each(yard, 5))) fails :unknown_job
}

test "jobs are listed in the order that they were opened" {
  var drill = with_teams([])
  for place in [cellar, hall, yard] { drill.report(0, job_opened(place, 300)) }
  drill.report(10, :job_closed(cellar))
  drill.report(20, job_opened(cellar, 200))
  expect drill.status().jobs.map(job => (job.place, job.work_seconds))
    == [(hall, 300), (yard, 300), (cellar, 200)]
}

test "assigning a team that isn't inside sends it in, or is refused as that would be" {
  var drill = with_job([ordinary_sets(2), ordinary_sets(3), small_sets(4, 239)])
  expect drill.report(130, assigned(9, cellar)) fails :team_not_waiting
  expect drill.report(130, assigned(4, cellar)) fails :team_not_ready
  drill.report(130, assigned(3, cellar))
  expect drill.status().inside.map(team => team.team) == [1, 3]
  expect drill.report(130, assigned(2, cellar)) fails :no_standby
}

test "a relief team isn't free for a job, and nor is one that has any job" {
  var drill = with_job()
  drill.report(130, job_opened(yard, 300))
  drill.report(130, sent_to_relieve(2, 1))
  expect drill.report(140, assigned(each(u32(1), 2), each(cellar, yard))) fails :team_not_free
}

test "a team isn't free from the second that it's called out, though the clock wasn't advanced" {
  var drill = with_job()
  drill.report(120, :sent_in(2))
  var in_time = copy drill
  in_time.report(1860, assigned(2, cellar))

  expect drill.report(1861, assigned(2, cellar)) fails :team_not_free
  expect drill.report(1861, assigned(2, yard)) fails :unknown_job
}

test "closing a job calls out its own teams, and an earlier reason stays" {
  var drill = with_job(three_waiting)
  drill.report(130, job_opened(yard, 300))
  drill.report(130, assigned(2, yard))
  drill.report(130, assigned(3, cellar))
  drill.report(140, :checked_out(11))
  drill.report(150, :job_closed(cellar))
  expect withdrawals(drill) == [(1, :split), (3, :job_done)]
}

test "a team that checks in again has no job" {
  var drill = with_job()
  for tally in [11, 12] { drill.report(200, :checked_out(u32(tally))) }
  drill.report(210, :checked_in(ordinary_sets(1)))
  drill.report(210, :sent_in(1))
  drill.report(220, :job_closed(cellar))
  expect withdrawals(drill).is_empty()
}

test "the order of assignment decides who hands over, and not the order of going in" {
  var drill = with_job(three_waiting)
  drill.report(130, :sent_in(2))
  drill.report(140, assigned(3, cellar))
  drill.report(250, passed(2, cellar))
  expect withdrawals(drill).is_empty()

  drill.report(255, assigned(2, cellar))
  expect withdrawals(drill) == [(1, :handed_over), (3, :handed_over)]
}

test "a team for another job takes over from nobody" {
  var drill = with_job()
  drill.report(130, job_opened(yard, 300))
  drill.report(130, assigned(2, yard))
  drill.report(190, passed(2, yard))
  drill.report(300, passed(2, cellar))
  expect withdrawals(drill).is_empty()
}

test "nobody hands over to a team that's called out by the report of its arrival" {
  var drill = with_job([small_sets(2, 240), ordinary_sets(3)])
  drill.report(200, assigned(2, cellar))
  drill.report(320, passed(2, cellar))
  expect withdrawals(drill) == [(2, :time_up)]
}

test "a handover isn't taken back when the fresh team has to leave" {
  var drill = with_job()
  drill.report(200, assigned(2, cellar))
  drill.report(320, passed(2, cellar))
  drill.report(330, reading(21, 100))
  expect withdrawals(drill) == [(1, :handed_over), (2, :time_up)]
}

test "the due time goes by the team's own turn-back time if it's further in than the job" {
  var drill = with_job()
  drill.report(130, :job_closed(cellar))
  drill.report(130, job_opened(yard, 300))
  drill.report(130, assigned(2, yard))
  expect drill.cover() == (2, 1541)
  drill.report(300, passed(2, cellar))
  expect drill.cover() == (2, 1441)
}

test "the timeline has each change of a job's team or due time, even if time alone makes it" {
  var drill = with_job()
  drill.report(500, :blocked(hallway))
  drill.advance(2000)
  changes = drill.timeline(0).filter_map(entry => {
    :job_retimed(job) = entry.event else return none
    (entry.at, job.current_team, job.due_at)
  })

  expect changes == [(0, none, none), (0, 1, 1261), (500, 1, 1111), (2000, none, none)]
}

test "jobs are offered teams in the order that they were opened, and one team is kept back" {
  var drill = with_teams([ordinary_sets(1), ordinary_sets(2)])
  for place in [yard, cellar] { drill.report(0, job_opened(place, 300)) }
  expect drill.calls() == [take_over(1, to_yard, yard), take_over(none), :ready_teams(1)]

  drill.report(10, :checked_in(ordinary_sets(3)))
  expect drill.calls() == [take_over(1, to_yard, yard), take_over(2)]
}

test "a team that could stay isn't offered if it would be called out on the way" {
  loft = Passage { from: hall, to: 5, seconds: 300 }
  var drill = with_teams([small_sets(1, 300), ordinary_sets(2)], annexes: [loft])
  drill.report(0, job_opened(cellar, 1))
  expect drill.calls() == [take_over(2)]
}

test "a job with no route asks for no teams, even if none is ready" {
  var drill = with_teams([])
  drill.report(0, :blocked(cellar_steps))
  drill.report(0, job_opened(cellar, 300))
  expect drill.calls() == [take_over(none, none)]
}

test "a job has no due time while it can't be reached, though its team is on the way" {
  var drill = with_job()
  drill.report(130, assigned(2, cellar))
  drill.report(140, :blocked(cellar_steps))
  expect drill.cover() == (2, none) and drill.calls().has(take_over(none, none))
}

test "the next team is called for in time to be there before the last turns back" {
  var drill = with_teams([ordinary_sets(1)] + two_waiting)
  drill.report(0, job_opened(cellar, 300))
  expect drill.calls() == [take_over(1)] and drill.cover() == (none, none)
  drill.report(0, assigned(1, cellar))
  expect drill.calls().is_empty() and drill.cover() == (1, 1261)

  drill.report(120, passed(1, cellar))
  timing = drill.status().inside[0].timing
  expect timing?.turn_back_at == 1521 and timing?.relief_seconds == 260
  drill.advance(1260)
  expect drill.calls().is_empty()
  drill.advance(1261)
  expect drill.calls() == [take_over(2)]

  drill.report(1351, assigned(2, cellar))
  expect drill.calls().is_empty() and drill.cover() == (2, 2612)
  for (now, place) in [(1381, hall), (1421, stairs)] {
    drill.report(u32(now), passed(2, place))
    expect drill.calls().is_empty()
  }

  drill.report(1471, passed(2, cellar))
  expect drill.calls() == [withdraw(1, :handed_over, out_of_cellar)]
}

test "the due time follows readings and blockages" {
  var drill = with_job()
  drill.report(600, reading(12, 200))
  expect drill.cover() == (1, 748)
  drill.report(650, :blocked(hallway))
  expect drill.cover() == (1, 598) and drill.calls() == [take_over(2, round_by_yard)]
  drill.report(660, :cleared(hallway))
  expect drill.calls().is_empty()
  drill.advance(747)
  expect drill.calls().is_empty()
  drill.advance(748)
  expect drill.calls() == [take_over(2)]
}

test "a team that would be a second short of the stay is passed over" {
  (stay, offered) = each((u32(168), u32(2)), (169, 3))
  var drill = with_job([small_sets(2, 300), ordinary_sets(3)], stay)
  drill.advance(1261)
  expect drill.calls() == [take_over(offered)]
}

test "if no team can stay, another is called for, and the officer may still assign one" {
  var drill = with_job([small_sets(2, 300), small_sets(3, 300)])
  drill.advance(1261)
  expect drill.calls() == [take_over(none), :ready_teams(1)]
  drill.report(1270, assigned(2, cellar))
  expect drill.calls().is_empty() and drill.cover() == (2, 1298)
}

test "relief is served before a job" {
  var drill = with_job(three_waiting)
  drill.report(1000, :sent_in(2))
  drill.report(1060, passed(2, yard))
  drill.advance(1261)
  expect drill.calls() == [take_over(3)]

  for now in [1270, 1280] { drill.report(u32(now), :missed_check(2)) }
  help = relieve(2, :out_of_contact, :send(3), to_yard)
  leave = withdraw(2, :out_of_contact, out_of_yard)
  expect calls_except_readings(drill) == [help, take_over(none), :ready_teams(1), leave]
  drill.report(1290, :checked_in(ordinary_sets(5)))
  expect calls_except_readings(drill) == [help, take_over(4), leave]
}

test "if the fresh team is called out, the last is current again and stays until its time is up" {
  var drill = with_job()
  drill.report(1261, assigned(2, cellar))
  drill.report(1291, passed(2, hall))
  for now in [1300, 1310] { drill.report(u32(now), :missed_check(2)) }
  expect drill.cover() == (1, 1261)
  expect calls_except_readings(drill) == [
    relieve(2, :out_of_contact, :nobody, to_hall),
    take_over(none),
    :ready_teams(2),
    withdraw(2, :out_of_contact, out_of_hall),
  ]

  drill.report(1381, passed(2, cellar))
  expect drill.calls()
    == [take_over(none), :ready_teams(1), withdraw(2, :out_of_contact, out_of_cellar)]
  drill.advance(1520)
  expect withdrawals(drill) == [(2, :out_of_contact)]
  drill.advance(1521)
  expect withdrawals(drill) == [(1, :time_up), (2, :out_of_contact)]
  expect drill.cover() == (none, none)
}

test "nobody is offered for a job that's cut off, until the way is clear" {
  var drill = with_job()
  drill.report(500, :blocked(cellar_steps))
  expect drill.calls()
    == [relieve(1, :cut_off, :send(2), none), take_over(none, none), withdraw(1, :cut_off, none)]
  drill.report(520, :cleared(cellar_steps))
  expect drill.calls() == [take_over(2), withdraw(1, :cut_off, out_of_cellar)]
}

test "a job that's opened again starts with no team" {
  var drill = with_job()
  drill.report(1261, assigned(2, cellar))
  drill.report(1300, :job_closed(cellar))
  leaving = drill.calls()
  expect withdrawals(drill) == [(1, :job_done), (2, :job_done)] and leaving.size == 2
  expect drill.status().jobs.is_empty()

  drill.report(1310, job_opened(cellar, 300))
  expect drill.calls()[..2] == [take_over(none), :ready_teams(1)] and drill.calls()[2..] == leaving
  expect drill.report(1310, assigned(1, cellar)) fails :team_not_free
  expect drill.report(1310, assigned(3, cellar)) fails :no_standby
}

test "a job can be opened on an empty board, and given to a team that's inside already" {
  var drill = with_teams([])
  drill.report(0, job_opened(cellar, 300))
  expect drill.calls() == [take_over(none), :ready_teams(2)]

  for team in 1..=3 { drill.report(0, :checked_in(ordinary_sets(TeamId(team)))) }
  drill.report(0, :sent_in(1))
  expect drill.calls() == [take_over(2)]
  drill.report(120, passed(1, cellar))
  drill.report(130, assigned(1, cellar))
  expect drill.calls().is_empty() and drill.cover() == (1, 1261)
  expect drill.report(130, assigned(1, cellar)) fails :team_not_free
}

test "a relief team doesn't take over the job of the team that it helps" {
  var drill = with_job(three_waiting)
  go_silent(edit drill)
  expect drill.cover() == (none, none)

  start_rescue(edit drill)
  expect drill.cover() == (none, none) and drill.calls().has(take_over(3))
  for (now, place) in [(210, stairs), (260, cellar)] {
    drill.report(u32(now), passed(2, place))
    expect drill.cover() == (none, none) and drill.calls().has(take_over(3))
  }
}

test "a team that wanders off is directed back, and covers its job until the due time" {
  var drill = with_job(three_waiting)
  drill.report(300, passed(1, yard))
  expect way_ahead(drill, 1) == ([stairs, cellar], 110) and drill.cover() == (1, 1261)
  drill.report(310, passed(1, outside))
  expect way_ahead(drill, 1) == ([hall, stairs, cellar], 120) and drill.cover() == (1, 1261)

  drill.advance(1260)
  expect drill.calls().is_empty()
  drill.advance(1261)
  expect drill.calls() == [take_over(2)] and drill.cover() == (1, 1261)
}

// A team that's walking to a job, and the checkpoints that it has yet to report, with their times.
type Walker { team: u32, checkpoints: List<(u32, u32)> }

test "if the officer answers each call within the relief delay, a job's place is never empty" (
  rooms: Rooms,
  room: u8,
  relief_delay: u8,
  hesitation: u8,
  sets: [(CylinderSize, Litres); 3],
) {
  passages = passages_of(rooms)
  place = 1 + u32(room % rooms.size)
  procedure = Procedure { ..usual, relief_delay, reading_interval: 100_000 }
  var drill = Drill.new(u32(rooms.size + 1), passages, procedure)

  // The stay is long enough to send for another team, however far it has to come.
  stay = relief_delay + 2 * passages.sum(way => Int(way.seconds))
  drill.report(0, job_opened(place, u32(stay)))

  var teams: u32 = 0, waited = 0, arrivals = 0, walkers = List<Walker>(), at_work = List<u32>()
  for second in 0..100_000 {
    now = u32(second)
    drill.advance(now)
    leaving = called_out(drill.calls())
    at_work.retain(team => not leaving.has(team))
    expect arrivals == 0 or not at_work.is_empty()
    if arrivals >= 3 { return }

    for edit walker in walkers {
      (_, reached) = walker.checkpoints.first_where(((at, _)) => at == now) else continue
      drill.report(now, passed(walker.team, reached))
      if reached == place {
        at_work.push(walker.team)
        arrivals += 1
      }
    }

    // Any of the generated sets may be too small, but every fourth team has the air for any job.
    while drill.calls().any(call => call is :ready_teams(_)) {
      teams += 1
      (cylinder_ml, litres_per_minute) = sets.get(teams % 4) else (9000, 12)
      first = Wearer { tally: teams * 10, bar: 300, cylinder_ml, litres_per_minute }
      wearers = [first, Wearer { ..first, tally: first.tally + 1 }]
      drill.report(now, :checked_in(Crew { team: teams, wearers }))
    }

    call = call_to_take_over(drill) else {
      waited = 0
      continue
    }

    waited += 1
    if waited <= min(hesitation, relief_delay) { continue }

    team = call.team else panic("enough teams were made ready")
    var at = now, checkpoints = List<(u32, u32)>()
    for leg in (call.route else panic("nothing is blocked")).legs {
      at += passages[leg.passage].seconds
      checkpoints.push((at, leg.to))
    }

    drill.report(now, assigned(team, place))
    walkers.push(Walker { team, checkpoints })
    waited = 0
  }

  panic("the job was never handed over twice")
}

test "beside the same drill without jobs, relief is the same and nobody is called out later" (
  // Each comes that many seconds after the one before.
  moves: List<(u8, Move)>,
) {
  var plain = Drill.new(5, house, Procedure { ..usual, reading_interval: 1500 }), now: u32 = 0
  for team in 0..5 { plain.report(0, :checked_in(pair(u32(team)))) }

  var with_jobs = copy plain
  opening: List<(u8, Move)> = [
    (0, :opens(cellar)),
    (0, :assigns(0, cellar)),
    (120, :reaches(0, cellar)),
  ]
  for (seconds, move) in opening + moves {
    now += seconds
    plain.advance(now)
    report = move.report()
    with_jobs.report(now, report) catch _ { continue }
    match report {
      :job_opened(_) | :job_closed(_) => {}
      :assigned(assignment) => {
        is_inside = plain.status().inside.any(team => team.team == assignment.team)
        if not is_inside { plain.report(now, :sent_in(assignment.team)) }
      }
      else => plain.report(now, report)
    }

    expect with_jobs.calls().filter(call => call is :relieve(_))
      == plain.calls().filter(call => call is :relieve(_))
    expect called_out(plain.calls()).all(team => called_out(with_jobs.calls()).has(team))
  }
}
