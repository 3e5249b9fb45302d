// Plays trainees whose true air and position the library never sees, and checks that doing as it
// says gets them out with air to spare. This knows nothing of how the times are worked out.

import /drill { Drill }
import /src/building { Leg, Passage, Route, outside }
import /src/calls { called_out }
import /src/fixtures {
  Academy, Rooms, assigned, cellar, corrected, hallway, house, job_opened, pair, passages_of,
  passed, reading, sent_to_relieve, usual, wearer,
}
import /src/procedure { Procedure }
import /src/relief { Responder }
import /src/report { Report }
import /src/status { TeamStatus }
import /src/team { Crew, Wearer }
import ./drills { call_to_take_over, relief_for, route_ahead, with_teams, withdrawal_for }

// In millibars a second. The plan is for 100.
type TrueRate = Int where 20 <= it <= 300

// Returns none until team 1 is called out.
fn route_out(drill: Drill) -> Route? {
  (try withdrawal_for(drill, 1)).route else panic("nothing is cut off")
}

test "a team that wanders until it's called out gets out with its reserve" (
  first_rate: TrueRate,
  second_rate: TrueRate,
  turns: [u8; 8],
  // The second member's gauge can't be read from this time on, in tens of seconds.
  gauge_fails_at: u8,
  is_hallway_blocked: Bool,
) {
  var drill = with_teams([pair(1), pair(2)], usual)
  drill.report(0, :sent_in(1))
  if is_hallway_blocked { drill.report(0, :blocked(hallway)) }

  var now: u32 = 0, place: u32 = outside
  for leg in 0..1000 {
    ways = house.filter(
      way => (way.from == place or way.to == place)
        and not (is_hallway_blocked and way == house[hallway])
    )
    way = ways[turns[leg % 8] % ways.size]
    for walked in 1..=Int(way.seconds) {
      now += 1
      drill.advance(now)
      if route_out(drill) is some(route) {
        // They go back to their last checkpoint, and then follow the route.
        out_at = now + walked + route.seconds
        expect 300_000 - max(first_rate, second_rate) * out_at >= 60_000
        return
      }

      if drill.calls().has(:read_gauge(11)) {
        drill.report(now, reading(11, u16((300_000 - first_rate * now) / 1000)))
      }

      if drill.calls().has(:read_gauge(12)) and now < Int(gauge_fails_at) * 10 {
        drill.report(now, reading(12, u16((300_000 - second_rate * now) / 1000)))
      }
    }

    place = if way.from == place { way.to } else { way.from }
    drill.report(now, passed(1, place))
  }

  panic("the team was never called out")
}

// Someone who breathes no harder than was planned for them.
type Trainee {
  cylinder_ml: CylinderSize,
  planned_litres: Litres,
  saved_litres: u8,
  gives_readings: Bool,
}

type CylinderSize = u16 where 3000 <= it <= 9000
type Litres = u16 where 30 <= it <= 120
type Trainees = List<Trainee> where 2 <= it.size <= 5

// Returns their true pressure, rounded down as a gauge shows it.
fn Trainee.bar_after(self, seconds: Int) -> Int {
  litres_per_minute = max(Int(@planned_litres) - @saved_litres, 10)
  300 - (seconds * litres_per_minute * 1000).ceil_div(60 * Int(@cylinder_ml))
}

test "in any building, a team that's called out can walk out and wait for relief on its air" (
  rooms: Rooms,
  academy: Academy,
  trainees: Trainees,
  turns: [u8; 8],
  start_minute: u16,
) {
  passages = passages_of(rooms)
  procedure = academy.procedure()
  start = 60 * u32(start_minute)
  wearers = List.filled_by(trainees.size, index => Wearer {
    tally: u32(index),
    bar: 300,
    cylinder_ml: trainees[index].cylinder_ml,
    litres_per_minute: trainees[index].planned_litres,
  })

  var drill = Drill.new(u32(rooms.size + 1), passages, procedure)
  drill.report(0, :checked_in(Crew { team: 1, wearers }))
  drill.report(0, :checked_in(pair(2)))
  drill.report(start, :sent_in(1))
  if route_out(drill) is not none { return }  // They don't leave the door.

  var elapsed: u32 = 0, place: u32 = outside
  for leg in 0..100_000 {
    ways = passages.filter(way => way.from == place or way.to == place)
    way = ways[turns[leg % 8] % ways.size]
    for step in 1..=Int(way.seconds) {
      elapsed += 1
      now = start + elapsed
      drill.advance(now)
      for index, trainee in trainees {
        if trainee.gives_readings and drill.calls().has(:read_gauge(u32(index))) {
          // A gauge that hasn't moved yet isn't believed.
          drill.report(
            now,
            reading(u32(index), u16(trainee.bar_after(elapsed))),
          ) catch :doubtful_reading {}
        }
      }

      // They go back to their last checkpoint, and then follow the route. Relief walks as far.
      if route_out(drill) is some(route) {
        walk = step + route.seconds
        safe_after = Int(elapsed) + walk + procedure.relief_delay + walk
        expect trainees.all(trainee => trainee.bar_after(safe_after) >= procedure.reserve_bar)
        return
      }
    }

    place = if way.from == place { way.to } else { way.from }
    drill.report(start + elapsed, passed(1, place))
    if route_out(drill) is some(route) {
      safe_after = Int(elapsed) + route.seconds + procedure.relief_delay + route.seconds
      expect trainees.all(trainee => trainee.bar_after(safe_after) >= procedure.reserve_bar)
      return
    }
  }

  panic("the team was never called out")
}

// The seconds and the bars since the last reading. Six of these can't go below the reserve.
data Fall { seconds: u8, bars: FewBars }
type FewBars = u16 where 1 <= it <= 40
type History = List<Fall> where it.size <= 5

fn turn_back_after(falls: [Fall]) -> Int {
  var drill = with_teams([pair(1), pair(2)], usual), now: u32 = 0, bar: u16 = 300
  drill.report(0, :sent_in(1))
  for fall in falls {
    now += fall.seconds
    bar -= fall.bars
    drill.report(now, reading(11, bar))
    drill.report(now, reading(12, bar))
  }

  drill.status().inside[0].timing?.turn_back_at else panic("nothing is cut off")
}

test "losing the same air sooner never earns a team more time" (
  history: History,
  fall: Fall,
  other_seconds: u8,
) {
  sooner = Fall { ..fall, seconds: min(fall.seconds, other_seconds) }
  later = Fall { ..fall, seconds: max(fall.seconds, other_seconds) }
  expect turn_back_after(history + [sooner]) <= turn_back_after(history + [later])
}

// What happens to a team of four, the last of whom never checks out.
type Happening = goes_to(u8) | comes_out | one_checks_out | last_reads | misses_check | nothing

test "whatever else happens, someone whose team has partly checked out is looked for" (
  rooms: Rooms,
  academy: Academy,
  // Each comes that many seconds after the one before.
  happenings: List<(u8, Happening)>,
) {
  procedure = academy.procedure()
  wearers = List.filled_by(4, seat => wearer(u32(seat)))
  var drill = Drill.new(u32(rooms.size + 1), passages_of(rooms), procedure)
  drill.report(0, :checked_in(Crew { team: 1, wearers }))
  drill.report(0, :checked_in(pair(2)))
  drill.report(0, :sent_in(1))

  var now: u32 = 0, bar: u16 = 300, checked_out: u32 = 0, places: List<u32> = [outside]
  var seconds_missing = 0
  for (seconds, happening) in happenings {
    now += seconds
    if checked_out > 0 { seconds_missing += seconds }
    drill.advance(now)
    match happening {
      :goes_to(room) => {
        place = 1 + u32(room % rooms.size)
        drill.report(now, passed(1, place))
        places.push(place)
      }
      :comes_out => {
        drill.report(now, passed(1, outside))
        places.push(outside)
      }
      :one_checks_out if checked_out < 3 => {
        drill.report(now, :checked_out(checked_out))
        checked_out += 1
      }
      :last_reads if bar > 0 => {
        bar -= 1
        drill.report(now, reading(3, bar))
      }
      :misses_check => drill.report(now, :missed_check(1))
      else => {}
    }

    if seconds_missing >= procedure.reading_grace {
      route = relief_for(drill, 1)?.route else panic("relief is called, and nothing is blocked")
      expect route.legs.last()?.to == places.filter(place => place != outside).last()
    }
  }
}

// Sends a team for team 1, and returns whether it gets to the end without being called out.
fn arrives(take drill: Drill, passages: [Passage], team: u32) -> Bool {
  now = drill.status().now
  drill.report(now, sent_to_relieve(team, 1))
  walks_on(drill, passages, team, now)
}

// The same for a team that left its last checkpoint at `left_at`. It follows its route ahead, a leg
// at a time, whether or not the call counts on it.
fn walks_on(take drill: Drill, passages: [Passage], team: u32, left_at: u32) -> Bool {
  var now = left_at
  loop {
    if called_out(drill.calls()).has(team) { return false }
    leg = route_ahead(drill, team)?.legs.first() else return true
    now = max(now + passages[leg.passage].seconds, drill.status().now)
    drill.report(now, passed(team, leg.to))
  }
}

// Team 1 is silent at `place`, and teams 2 and 3 wait. Team 2 has someone with this set.
fn with_silence_at(passages: [Passage], place: u32, relief_delay: u32, set: Wearer) -> Drill {
  procedure = Procedure { ..usual, entry_bar: 61, relief_delay, reading_interval: 100_000 }
  place_count = 1 + (passages.map(way => max(way.from, way.to)).max() else 0)
  var drill = Drill.new(place_count, passages, procedure)
  drill.report(0, :checked_in(pair(1)))
  drill.report(0, :checked_in(Crew { team: 2, wearers: [wearer(21), set] }))
  drill.report(0, :checked_in(pair(3)))
  drill.report(0, :sent_in(1))
  drill.report(5, passed(1, place))
  for _ in 0..2 { drill.report(10, :missed_check(1)) }
  drill
}

// This makes many routes equally quick, so that a revised one could take another way.
fn with_round_times(rooms: Rooms) -> List<Passage> {
  passages_of(rooms).map(way => Passage { ..way, seconds: 30 + 30 * (way.seconds % 2) })
}

test "the team that's offered is the first that would arrive, if each were really sent" (
  rooms: Rooms,
  are_times_round: Bool,
  place: u8,
  relief_delay: u8,
  cylinder_ml: CylinderSize,
  litres_per_minute: Litres,
) {
  passages = if are_times_round { with_round_times(rooms) } else { passages_of(rooms) }

  // Closes in on the least pressure that's enough, so that both sides of it are tried.
  var low: u16 = 61, high: u16 = 400
  while low <= high {
    bar = (low + high) / 2
    set = Wearer { tally: 22, bar, cylinder_ml, litres_per_minute }
    drill = with_silence_at(passages, u32(place % (rooms.size + 1)), relief_delay, set)
    first = [u32(2), 3].first_where(team => arrives(drill, passages, team))
    expect relief_for(drill, 1)?.responder == (first.map(team => Responder.send(team)) else :nobody)
    if first == 2 { high = bar - 1 } else { low = bar + 1 }
  }
}

// What happens to a relief team, or to the building around it.
type Setback = strays_to(u8) | loses_air(FewBars) | collapse(u8) | cleared(u8) | dawdles

test "whatever holds it up, a relief team is shown as on its way exactly while it would arrive" (
  rooms: Rooms,
  place: u8,
  relief_delay: u8,
  cylinder_ml: CylinderSize,
  litres_per_minute: Litres,
  // Each comes that many seconds after the one before.
  setbacks: List<(u8, Setback)>,
) {
  passages = passages_of(rooms)
  set = Wearer { tally: 22, bar: 300, cylinder_ml, litres_per_minute }
  var drill = with_silence_at(passages, u32(place % (rooms.size + 1)), relief_delay, set)
  var now = drill.status().now, left_at = now, bar: u16 = 300
  drill.report(now, sent_to_relieve(2, 1))
  for (seconds, setback) in setbacks {
    now += seconds
    drill.advance(now)
    match setback {
      :strays_to(room) => {
        drill.report(now, passed(2, u32(room % (rooms.size + 1))))
        left_at = now
      }
      :loses_air(bars) if bar > bars => {
        bar -= bars
        drill.report(now, reading(22, bar))
      }
      :collapse(passage) => drill.report(now, :blocked(u32(passage % passages.size)))
      :cleared(passage) => drill.report(now, :cleared(u32(passage % passages.size)))
      else => {}
    }

    is_shown = relief_for(drill, 1)?.responder == :on_its_way(2)
    expect is_shown == walks_on(drill, passages, 2, left_at)
  }
}

// A team that's walking to a job, and the checkpoints that it has yet to report, with their times.
type Walker { team: u32, checkpoints: List<(u32, u32)> }

test "if the officer answers each call within the relief delay, a job's place is never empty" (
  rooms: Rooms,
  room: u8,
  relief_delay: u8,
  hesitation: u8,
  sets: [(CylinderSize, Litres); 3],
) {
  passages = passages_of(rooms)
  place = 1 + u32(room % rooms.size)
  procedure = Procedure { ..usual, relief_delay, reading_interval: 100_000 }
  var drill = Drill.new(u32(rooms.size + 1), passages, procedure)

  // The stay is long enough to send for another team, however far it has to come.
  stay = relief_delay + 2 * passages.sum(way => Int(way.seconds))
  drill.report(0, job_opened(place, u32(stay)))

  var teams: u32 = 0, waited = 0, arrivals = 0, walkers = List<Walker>(), at_work = List<u32>()
  for second in 0..100_000 {
    now = u32(second)
    drill.advance(now)
    leaving = called_out(drill.calls())
    at_work.retain(team => not leaving.has(team))
    expect arrivals == 0 or not at_work.is_empty()
    if arrivals >= 3 { return }

    for edit walker in walkers {
      (_, reached) = walker.checkpoints.first_where(((at, _)) => at == now) else continue
      drill.report(now, passed(walker.team, reached))
      if reached == place {
        at_work.push(walker.team)
        arrivals += 1
      }
    }

    // Any of the generated sets may be too small, but every fourth team has the air for any job.
    while drill.calls().any(call => call is :ready_teams(_)) {
      teams += 1
      (cylinder_ml, litres_per_minute) = sets.get(teams % 4) else (9000, 12)
      first = Wearer { tally: teams * 10, bar: 300, cylinder_ml, litres_per_minute }
      wearers = [first, Wearer { ..first, tally: first.tally + 1 }]
      drill.report(now, :checked_in(Crew { team: teams, wearers }))
    }

    call = call_to_take_over(drill) else {
      waited = 0
      continue
    }

    waited += 1
    if waited <= min(hesitation, relief_delay) { continue }

    team = call.team else panic("enough teams were made ready")
    var at = now, checkpoints = List<(u32, u32)>()
    for leg in (call.route else panic("nothing is blocked")).legs {
      at += passages[leg.passage].seconds
      checkpoints.push((at, leg.to))
    }

    drill.report(now, assigned(team, place))
    walkers.push(Walker { team, checkpoints })
    waited = 0
  }

  panic("the job was never handed over twice")
}

test "a team that follows its route ahead gets to its job, and never meets a blockage" (
  rooms: Rooms,
  are_times_round: Bool,
  room: u8,
  // Before each leg, a passage may be blocked, or cleared again.
  changes: List<u8?>,
) {
  passages = if are_times_round { with_round_times(rooms) } else { passages_of(rooms) }
  goal = 1 + u32(room % rooms.size)
  var drill =
    Drill.new(u32(rooms.size + 1), passages, Procedure { ..usual, reading_interval: 9000 })
  for team in 1..=2 { drill.report(0, :checked_in(pair(u32(team)))) }
  drill.report(0, job_opened(goal, 1))
  offered = call_to_take_over(drill)?.route else panic("nothing is blocked")
  drill.report(0, assigned(1, goal))

  var now: u32 = 0, place: u32 = outside, blocked = Set<u32>(), walked = List<Leg>()
  while place != goal {
    if changes.get(walked.size) is some(some(number)) {
      passage = u32(number % passages.size)
      if blocked.has(passage) { _ = blocked.swap_remove(passage) } else { _ = blocked.add(passage) }
      drill.report(now, if blocked.has(passage) { :blocked(passage) } else { :cleared(passage) })
    }

    leg = route_ahead(drill, 1)?.legs.first() else {
      is_job_cut_off = call_to_take_over(drill) is some(call) and call.route is none
      expect is_job_cut_off or called_out(drill.calls()).has(1)
      return
    }

    way = passages[leg.passage]
    expect not blocked.has(leg.passage)
    expect [(way.from, way.to), (way.to, way.from)].has((place, leg.to))
    (now, place) = (now + way.seconds, leg.to)
    drill.report(now, passed(1, place))
    walked.push(leg)
  }

  // Its air was judged by the route that was offered, so an equally quick one won't do.
  if changes.all(change => change is none) { expect walked == offered.legs }
}

// A team's number, a place or a passage, in a drill in the house with five teams.
type Few = u32 where it < 5

type Move =
  | opens(Few)
  | closes(Few)
  | assigns(Few, Few)
  | sends(Few)
  | relieves(Few, Few)
  | reaches(Few, Few)
  | reads(Few, u8)
  | misses(Few)
  | blocks(Few)
  | clears(Few)
  | checks_out(Few)

fn Move.report(self) -> Report {
  match self {
    :opens(place) => job_opened(place, 300)
    :closes(place) => :job_closed(place)
    :assigns(team, place) => assigned(team, place)
    :sends(team) => :sent_in(team)
    :relieves(team, relieves) => sent_to_relieve(team, relieves)
    :reaches(team, place) => passed(team, place)
    :reads(team, bar) => reading(team * 10 + 1, bar)
    :misses(team) => :missed_check(team)
    :blocks(passage) => :blocked(passage)
    :clears(passage) => :cleared(passage)
    :checks_out(team) => :checked_out(team * 10 + 2)
  }
}

test "beside the same drill without jobs, relief is the same and nobody is called out later" (
  // Each comes that many seconds after the one before.
  moves: List<(u8, Move)>,
) {
  var plain = Drill.new(5, house, Procedure { ..usual, reading_interval: 1500 }), now: u32 = 0
  for team in 0..5 { plain.report(0, :checked_in(pair(u32(team)))) }

  var with_jobs = copy plain
  opening: List<(u8, Move)> = [
    (0, :opens(cellar)),
    (0, :assigns(0, cellar)),
    (120, :reaches(0, cellar)),
  ]
  for (seconds, move) in opening + moves {
    now += seconds
    plain.advance(now)
    report = move.report()
    with_jobs.report(now, report) catch _ { continue }
    match report {
      :job_opened(_) | :job_closed(_) => {}
      :assigned(assignment) => {
        is_inside = plain.status().inside.any(team => team.team == assignment.team)
        if not is_inside { plain.report(now, :sent_in(assignment.team)) }
      }
      else => plain.report(now, report)
    }

    expect with_jobs.calls().filter(call => call is :relieve(_))
      == plain.calls().filter(call => call is :relieve(_))
    expect called_out(plain.calls()).all(team => called_out(with_jobs.calls()).has(team))
  }
}

test "whatever happens outside, a relief team fares as it would with another team standing by" (
  // Each comes that many seconds after the one before.
  moves: List<(u8, Move)>,
) {
  var short = Drill.new(5, house, Procedure { ..usual, reading_interval: 1500 })
  for team in 0..3 { short.report(0, :checked_in(pair(u32(team)))) }
  short.play([(0, :sends(0)), (120, :reaches(0, cellar)), (10, :misses(0)), (10, :misses(0))])
  short.play([(0, :relieves(1, 0))])

  // No move names team 9.
  var staffed = copy short, now = short.status().now
  staffed.report(now, :checked_in(pair(9)))
  for (seconds, move) in moves {
    now += seconds
    staffed.advance(now)
    short.report(now, move.report()) catch _ { continue }
    staffed.report(now, move.report())
    expect withdrawal_for(short, 1) == withdrawal_for(staffed, 1)
  }
}

// Plays the moves in a drill, whether or not they're accepted.
fn Drill.play(edit self, moves: [(u8, Move)]) {
  for (seconds, move) in moves {
    @report(@status().now + seconds, move.report()) catch _ {}
  }
}

// Returns the teams inside, with no route ahead for those that the other drill has called out.
fn teams_beside(drill: Drill, other: Drill) -> List<TeamStatus> {
  leaving = called_out(other.calls())
  drill.status().inside.map(shown => {
    if leaving.has(shown.team) { TeamStatus { ..shown, route_ahead: none } } else { shown }
  })
}

test "once it's corrected, a slip leaves no trace but the withdrawals made meanwhile" (
  history: History,
  right: Fall,
  typed_bars: FewBars,
  first_try_bars: FewBars,
  meanwhile: List<(u8, Move)>,
  later: List<(u8, Move)>,
) {
  // No move names tally 3.
  var exact = Drill.new(5, house, Procedure { ..usual, reading_interval: 1500 })
  exact.report(0, :checked_in(Crew { team: 0, wearers: [wearer(1), wearer(2), wearer(3)] }))
  for team in 1..5 { exact.report(0, :checked_in(pair(u32(team)))) }
  exact.play([(0, :opens(cellar)), (0, :assigns(0, cellar))])

  var now: u32 = 0, bar: u16 = 300
  for fall in history {
    now += fall.seconds
    bar -= fall.bars
    exact.report(now, reading(3, bar))
  }

  var slipped = copy exact
  now += right.seconds
  exact.report(now, reading(3, bar - right.bars))
  slipped.report(now, reading(3, bar - typed_bars))
  exact.play(meanwhile)
  slipped.play(meanwhile)

  leaving = called_out(slipped.calls())
  noticed_at = slipped.status().now
  slipped.report(noticed_at, corrected(3, bar - first_try_bars, now))
  slipped.report(noticed_at, corrected(3, bar - right.bars, now))
  expect leaving.all(team => called_out(slipped.calls()).has(team))

  withdrawals = exact.calls().filter(call => call is :withdraw(_))
  has_same_withdrawals = slipped.calls().filter(call => call is :withdraw(_)) == withdrawals
  for index in 0..=later.size {
    expect teams_beside(slipped, exact) == teams_beside(exact, slipped)
    if has_same_withdrawals {
      expect slipped.status() == exact.status() and slipped.calls() == exact.calls()
    }

    step = later.get(index) else break
    exact.play([step])
    slipped.play([step])
  }
}

// Returns team 1's status at `now`, and whether the correction was accepted then. Tally 11 has
// given these readings, as (time, bar).
fn status_after(readings: [(u32, u16)], now: u32, correction: Report?) -> (TeamStatus, Bool) {
  var drill = with_teams([pair(1), pair(2)], usual), is_accepted = true
  drill.report(0, :sent_in(1))
  for (at, bar) in readings { drill.report(at, reading(11, bar)) }
  drill.advance(now)
  if correction is some(report) {
    drill.report(now, report) catch _ { is_accepted = false }
  }

  (drill.status().inside[0], is_accepted)
}

test "whichever reading a correction is for, it changes that one or nothing" (
  history: History,
  last: Fall,
  which: u8,
  right_bars: FewBars,
  // The correction may be for a second at which no reading was accepted.
  seconds_off: Few,
) {
  var readings = List<(u32, u16)>(), now: u32 = 0, bar: u16 = 300
  for fall in history + [last] {
    now += u32(fall.seconds) + 1
    bar -= fall.bars
    readings.push((now, bar))
  }

  index = which % readings.size
  read_at = readings[index].0 + seconds_off / 3
  right = (readings.get(index - 1)?.1 else 300) - right_bars
  (status, is_accepted) = status_after(readings, now + 10, corrected(11, right, read_at))
  if is_accepted {
    edit meant =
      readings.first_where(((at, _)) => at == read_at) else panic("nothing was read then")
    meant.1 = right
  }

  expect status == status_after(readings, now + 10, none).0
}
