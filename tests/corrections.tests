// Correcting a mistyped reading.

import /drill { Drill }
import /src/calls { Call }
import /src/fixtures {
  assigned, cellar, corrected, hall, house, job_opened, ordinary_sets, pair, passed, reading, usual,
  wearer,
}
import /src/procedure { Procedure }
import /src/report { Report }
import /src/status { MemberStatus, TeamStatus }
import /src/team { Crew }
import /src/timeline { TurnBack }
import /src/units { Tally }
import /src/withdrawal { called_out }
import ./drills { take_over, three_waiting, with_team_in_cellar, with_teams, withdrawals }
import ./generated { Fall, Few, FewBars, History, Move, play }

// Returns tally 11's status.
fn Drill.trainee(self) -> MemberStatus { @status().inside[0].members[0] }

fn Drill.rate(self) -> Int { @trainee().millibars_per_second }

fn Drill.turn_back_at(self) -> Int? { @status().inside[0].timing?.turn_back_at }

fn Drill.first_to_leave(self) -> Tally { @status().inside[0].first_to_leave }

test "a correction gives back the time that a slip cost" {
  var drill = with_team_in_cellar()
  expect drill.turn_back_at() == 1521
  drill.report(300, reading(11, 216))
  expect drill.rate() == 280 and drill.turn_back_at() == 427

  drill.report(320, corrected(11, 261, 300))
  expect drill.rate() == 130 and drill.turn_back_at() == 1416
  expect drill.trainee().bar == 258 and drill.trainee().read_at == 300
  for now in [427, 1415] {
    drill.advance(u32(now))
    expect drill.calls().is_empty()
  }

  drill.advance(1416)
  expect withdrawals(drill) == [(1, :time_up)] and drill.calls().size == 1
}

test "a reading may be corrected again, to any figure under the pressure on going in" {
  var drill = with_team_in_cellar()
  drill.report(300, reading(11, 216))
  drill.report(320, corrected(11, 299, 300))
  expect drill.rate() == 123 and drill.turn_back_at() == 1521 and drill.first_to_leave() == 12

  expect drill.report(330, corrected(11, 300, 300)) fails :doubtful_reading
  for now in [340, 350] {
    drill.report(u32(now), corrected(11, 261, 300))
    expect drill.turn_back_at() == 1416 and drill.first_to_leave() == 11
  }
}

test "a correction has to be under the reading before, and keeps the rate that that gave" {
  var drill = with_team_in_cellar()
  drill.report(300, reading(11, 240))
  drill.report(600, reading(11, 170))
  expect drill.rate() == 234 and drill.turn_back_at() == 640

  expect drill.report(610, corrected(11, 240, 600)) fails :doubtful_reading
  drill.report(610, corrected(11, 210, 600))
  expect drill.rate() == 200 and drill.turn_back_at() == 920
}

test "a correction to a lower figure can call the team out at once" {
  var drill = with_team_in_cellar()
  drill.report(300, reading(11, 281))
  drill.report(450, corrected(11, 218, 300))
  expect drill.rate() == 274 and drill.turn_back_at() == 446
  expect withdrawals(drill) == [(1, :time_up)] and drill.calls().size == 1
}

test "a reading that was refused stays refused, and the next goes by the right figure" {
  var drill = with_team_in_cellar()
  drill.report(300, reading(11, 216))
  expect drill.report(400, reading(11, 250)) fails :doubtful_reading
  drill.report(410, corrected(11, 261, 300))
  expect drill.turn_back_at() == 1416 and drill.trainee().read_at == 300

  drill.report(420, reading(11, 241))
  expect drill.rate() == 167 and drill.turn_back_at() == 1073
}

test "a correction moves a job's due time, and ends the call to take over" {
  var drill = with_team_in_cellar()
  drill.report(130, job_opened(cellar, 300))
  drill.report(130, assigned(1, cellar))
  drill.report(300, reading(11, 216))
  call = take_over(2)
  expect drill.status().jobs[0].due_at == 167 and drill.calls() == [call]

  earlier = drill.timeline(0)
  drill.report(320, corrected(11, 261, 300))
  job = drill.status().jobs[0]
  expect job.due_at == 1156 and drill.calls().is_empty()

  expect drill.timeline(0)[..earlier.size] == earlier
  expect drill.timeline(u64(earlier.size)).map(entry => entry.event) == [
    :reported(corrected(11, 261, 300)),
    :retimed(TurnBack { team: 1, at: 1416, first_to_leave: 11 }),
    :job_retimed(job),
    :ended(call),
  ]
}

test "a correction answers no call for a reading, and ends no run of missed checks" {
  var drill = with_team_in_cellar(procedure: usual)
  expect drill.turn_back_at() == 1521
  both: List<Call> = [:read_gauge(11), :read_gauge(12)]
  drill.report(300, reading(11, 216))
  drill.report(300, reading(12, 265))
  drill.report(310, :missed_check(1))
  expect drill.calls() == both

  drill.report(320, corrected(11, 261, 300))
  expect drill.calls() == both and drill.status().inside[0].missed_checks == 1
  drill.report(330, passed(1, cellar))
  expect drill.calls().is_empty()
  drill.advance(599)
  expect drill.calls().is_empty()
  drill.advance(600)
  expect drill.calls() == both
}

test "only a reading from inside can be corrected" {
  var drill = with_team_in_cellar()
  expect drill.report(200, corrected(11, 280, 0)) fails :nothing_to_correct
  drill.report(200, reading(21, 290))
  expect drill.report(200, corrected(21, 295, 200)) fails :nothing_to_correct
  expect drill.report(200, corrected(99, 280, 200)) fails :unknown_tally
}

test "a reading from before going in, or from an earlier time inside, can't be corrected" {
  var drill = with_team_in_cellar()
  drill.report(200, reading(11, 270))
  for tally in [11, 12] { drill.report(210, :checked_out(Tally(tally))) }
  expect drill.report(210, corrected(11, 275, 200)) fails :unknown_tally

  drill.report(220, :checked_in(ordinary_sets(1)))
  drill.report(230, reading(11, 290))
  drill.report(240, :sent_in(1))
  expect drill.report(250, corrected(11, 275, 230)) fails :nothing_to_correct
}

test "a correction that comes too late mends the times, but takes no withdrawal back" {
  var drill = with_team_in_cellar()
  drill.report(300, reading(11, 216))
  var in_time = copy drill
  in_time.report(426, corrected(11, 261, 300))
  expect in_time.calls().is_empty()

  drill.report(427, corrected(11, 261, 300))
  expect drill.turn_back_at() == 1416 and withdrawals(drill) == [(1, :time_up)]
}

test "a correction ends a call for relief that the slip caused" {
  var drill = with_team_in_cellar()
  drill.report(300, reading(11, 126))
  expect drill.calls().any(call => call is :relieve(_))
  drill.report(310, corrected(11, 261, 300))
  expect withdrawals(drill) == [(1, :time_up)] and drill.calls().size == 1
}

test "a correction goes by where the team is now" {
  var drill = with_team_in_cellar()
  drill.report(300, reading(11, 281))
  drill.report(448, passed(1, hall))
  drill.report(450, corrected(11, 218, 300))

  // In the cellar, its time would have been up at 446.
  expect drill.turn_back_at() == 646 and drill.calls().is_empty()
}

test "a slip that's noticed after the next reading doesn't overwrite that one" {
  var drill = with_team_in_cellar()
  for (now, first, second) in [(300, 281, 275), (600, 200, 250)] {
    drill.report(u32(now), reading(11, u16(first)))
    drill.report(u32(now), reading(12, u16(second)))
  }

  expect drill.turn_back_at() == 688
  expect drill.report(610, corrected(11, 251, 300)) fails :not_latest_reading
  expect drill.turn_back_at() == 688

  expect drill.report(620, corrected(11, 290, 300)) fails :not_latest_reading
  expect drill.report(620, corrected(11, 290, 600)) fails :doubtful_reading
  drill.report(620, corrected(11, 210, 600))
  expect drill.turn_back_at() == 802
}

test "correcting a reading that was refused doesn't overwrite the one before" {
  var drill = with_team_in_cellar()
  drill.report(300, reading(11, 261))
  expect drill.report(600, reading(11, 322)) fails :doubtful_reading
  expect drill.report(610, corrected(11, 222, 600)) fails :not_latest_reading
  expect drill.turn_back_at() == 1416 and drill.calls().is_empty()

  drill.report(610, reading(11, 222))
  expect drill.turn_back_at() == 1426
  expect drill.report(610, corrected(12, 222, 600)) fails :nothing_to_correct
}

test "of two readings in one second, a correction is for the later" {
  var drill = with_team_in_cellar(three_waiting)
  for bar in [270, 265] { drill.report(300, reading(11, u16(bar))) }
  expect drill.turn_back_at() == 1521

  expect drill.report(310, corrected(11, 275, 300)) fails :doubtful_reading
  drill.report(310, corrected(11, 260, 300))
  expect drill.turn_back_at() == 1067
}

// Returns the teams inside, with no route ahead for those that the other drill has called out.
fn teams_beside(drill: Drill, other: Drill) -> List<TeamStatus> {
  leaving = called_out(other.calls())
  drill.status().inside.map(shown => {
    if leaving.has(shown.team) { TeamStatus { ..shown, route_ahead: none } } else { shown }
  })
}

test "once it's corrected, a slip leaves no trace but the withdrawals made meanwhile" (
  history: History,
  right: Fall,
  typed_bars: FewBars,
  first_try_bars: FewBars,
  meanwhile: List<(u8, Move)>,
  later: List<(u8, Move)>,
) {
  // No move names tally 3.
  var exact = Drill.new(5, house, Procedure { ..usual, reading_interval: 1500 })
  exact.report(0, :checked_in(Crew { team: 0, wearers: [wearer(1), wearer(2), wearer(3)] }))
  for team in 1..5 { exact.report(0, :checked_in(pair(u32(team)))) }
  play(edit exact, [(0, :opens(cellar)), (0, :assigns(0, cellar))])

  var now: u32 = 0, bar: u16 = 300
  for fall in history {
    now += fall.seconds
    bar -= fall.bars
    exact.report(now, reading(3, bar))
  }

  var slipped = copy exact
  now += right.seconds
  exact.report(now, reading(3, bar - right.bars))
  slipped.report(now, reading(3, bar - typed_bars))
  play(edit exact, meanwhile)
  play(edit slipped, meanwhile)

  leaving = called_out(slipped.calls())
  noticed_at = slipped.status().now
  slipped.report(noticed_at, corrected(3, bar - first_try_bars, now))
  slipped.report(noticed_at, corrected(3, bar - right.bars, now))
  expect leaving.all(team => called_out(slipped.calls()).has(team))

  withdrawals = exact.calls().filter(call => call is :withdraw(_))
  has_same_withdrawals = slipped.calls().filter(call => call is :withdraw(_)) == withdrawals
  for index in 0..=later.size {
    expect teams_beside(slipped, exact) == teams_beside(exact, slipped)
    if has_same_withdrawals {
      expect slipped.status() == exact.status() and slipped.calls() == exact.calls()
    }

    step = later.get(index) else break
    play(edit exact, [step])
    play(edit slipped, [step])
  }
}

// Returns team 1's status at `now`, and whether the correction was accepted then. Tally 11 has
// given these readings, as (time, bar).
fn status_after(readings: [(u32, u16)], now: u32, correction: Report?) -> (TeamStatus, Bool) {
  var drill = with_teams([pair(1), pair(2)], usual), is_accepted = true
  drill.report(0, :sent_in(1))
  for (at, bar) in readings { drill.report(at, reading(11, bar)) }
  drill.advance(now)
  if correction is some(report) {
    drill.report(now, report) catch _ { is_accepted = false }
  }

  (drill.status().inside[0], is_accepted)
}

test "whichever reading a correction is for, it changes that one or nothing" (
  history: History,
  last: Fall,
  which: u8,
  right_bars: FewBars,
  // The correction may be for a second at which no reading was accepted.
  seconds_off: Few,
) {
  var readings = List<(u32, u16)>(), now: u32 = 0, bar: u16 = 300
  for fall in history + [last] {
    now += u32(fall.seconds) + 1
    bar -= fall.bars
    readings.push((now, bar))
  }

  index = which % readings.size
  read_at = readings[index].0 + seconds_off / 3
  right = (readings.get(index - 1)?.1 else 300) - right_bars
  (status, is_accepted) = status_after(readings, now + 10, corrected(11, right, read_at))
  if is_accepted {
    edit meant =
      readings.first_where(((at, _)) => at == read_at) else panic("nothing was read then")
    meant.1 = right
  }

  expect status == status_after(readings, now + 10, none).0
}
