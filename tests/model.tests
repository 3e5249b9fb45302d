// Runs generated drills through the library and through a plain model of README.md's rules, which
// keeps every reading, works in the slowest way, and calls none of the library's code.

import /drill { Drill }
import /src/building { Leg, Passage, Route }
import /src/calls { Call }
import /src/fixtures {
  Academy, Rooms, assigned, corrected, house, job_opened, passages_of, passed, reading,
  sent_to_relieve, usual,
}
import /src/jobs { TakeOver }
import /src/procedure { Procedure }
import /src/relief { Relief, ReliefReason, Responder }
import /src/report { Refusal, Report }
import /src/status { JobStatus, MemberStatus, Status, TeamStatus, Timing }
import /src/team { Crew, Wearer }
import /src/timeline { Entry, Event, Refused, TurnBack }
import /src/withdrawal { Withdrawal, WithdrawalReason }

// Few values, so that steps often concern the same team, person or passage.
type TeamNumber = u32 where it < 5
type Seat = u32 where it < 4
type Few = u32 where it < 12

type Step =
  | wait(u8)
  // Waits for one of a person's deadlines, or until the second before it.
  | wait_for(Deadline, TeamNumber, Seat, Bool)
  // The seat is the team's last, and the number says how hard that member breathes.
  | check_in(TeamNumber, Seat, u8)
  | send_in(TeamNumber)
  | relieve(TeamNumber, TeamNumber)
  | lose_air(TeamNumber, Seat, u8)
  | lose_air_except(TeamNumber, Seat, u8)
  | correct(TeamNumber, Seat, u8)
  // A correction for the reading before their last.
  | correct_earlier(TeamNumber, Seat, u8)
  // A reading, and at once its correction.
  | mistype(TeamNumber, Seat, u8, u8)
  | pass(TeamNumber, Few)
  | miss(TeamNumber)
  | block(Few)
  | clear(Few)
  | check_out(TeamNumber, Seat)
  | check_out_all(TeamNumber)
  // The stay is in tens of seconds.
  | open_job(Few, u8)
  | assign(TeamNumber, Few)
  // The team reports its job's place.
  | arrive(TeamNumber)
  | close_job(Few)
  // Tries to send a team in, with a time that has passed.
  | backdate(TeamNumber)

type Deadline = reading | grace | turn_back | relief | left_behind | next_team

type Person {
  tally: u32,
  team: u32,
  cylinder_ml: u16,
  litres_per_minute: u16,
  // (time, bar). Inside, the first is from going in.
  readings: List<(Int, Int)>,
}

type Party {
  place: u32 = 0,
  missed: Int = 0,
  relieves: u32?,
  size: Int,
  went_in_at: Int,
  called_out: WithdrawalReason? = none,
  // (time, place) for each checkpoint that it has reported.
  trail: List<(Int, u32)> = [],
  check_out_times: List<Int> = [],
  is_job_closed: Bool = false,
}

// `teams` has those that are still inside, in the order that they were assigned.
type Work { stay: u32, teams: List<u32> = [] }

type Model {
  place_count: u32,
  passages: List<Passage>,
  procedure: Procedure,
  now: Int = 0,
  people: List<Person> = [],
  inside: Map<u32, Party> = Map(),
  blocked: Set<u32> = Set(),
  // By their places.
  jobs: Map<u32, Work> = Map(),
  standing: List<Call> = [],
  logged_jobs: List<JobStatus> = [],
  timeline: List<Entry> = [],
}

fn Person.latest(self) -> (Int, Int) { @readings[@readings.size - 1] }

fn Person.rate(self) -> Int {
  var rate = (Int(@litres_per_minute) * 1_000_000).ceil_div(60 * Int(@cylinder_ml))
  for index, (time, bar) in @readings {
    for (then, was) in @readings[..index] {
      rate = max(rate, ((was - bar) * 1000).ceil_div(max(time - then, 60)))
    }
  }

  rate
}

fn Person.millibars_at(self, time: Int) -> Int {
  (then, bar) = @latest()
  bar * 1000 - @rate() * (time - then)
}

// Returns the last second at which they aren't into their reserve.
fn Model.reserve_at(self, person: Person) -> Int {
  (person.millibars_at(0) - Int(@procedure.reserve_bar) * 1000).floor_div(person.rate())
}

fn Model.reading_due_at(self, person: Person) -> Int {
  person.latest().0 + @procedure.reading_interval
}

fn Model.members(self, team: u32) -> List<Person> { @people.filter(person => person.team == team) }

// Returns the teams that are outside, in the order that they checked in.
fn Model.waiting(self) -> List<u32> {
  Set.of(@people.map(person => person.team)).keys().filter(team => not @inside.has(team))
}

fn Model.ready(self) -> List<u32> {
  @waiting().filter(team => {
    members = @members(team)
    members.size >= 2 and members.all(each => each.latest().1 >= @procedure.entry_bar)
  })
}

// Returns every open route that doesn't come back to a place.
fn Model.routes(self, from: u32, to: u32, visited: [u32] = []) -> List<Route> {
  if from == to { return [Route { legs: [], seconds: 0 }] }
  var routes = List<Route>()
  for id, passage in @passages {
    if @blocked.has(u32(id)) or (passage.from != from and passage.to != from) { continue }
    next = if passage.from == from { passage.to } else { passage.from }
    if visited.has(next) { continue }
    for rest in @routes(next, to, visited + [from]) {
      legs = [Leg { passage: u32(id), to: next }] + rest.legs
      routes.push(Route { legs, seconds: passage.seconds + rest.seconds })
    }
  }

  routes
}

fn Model.quickest(self, from: u32, to: u32) -> Int? {
  @routes(from, to).map(route => route.seconds).min()
}

fn Model.way_out(self, place: u32) -> Int? {
  nearby = @passages.filter(passage => passage.from == place or passage.to == place)
  longest = nearby.map(passage => passage.seconds).max() else panic("every place has a passage")
  (try @quickest(place, 0)) + longest
}

// Whether someone in the team would be into their reserve, if it waited another second and then
// needed the relief delay and this many walks.
fn Model.is_last_chance(self, team: u32, place: u32, walks: Int) -> Bool {
  way_out = @way_out(place) else return true
  safe_at = @now + 1 + @procedure.relief_delay + walks * way_out
  @members(team).any(person => person.millibars_at(safe_at) < Int(@procedure.reserve_bar) * 1000)
}

fn Model.reason_to_leave(self, team: u32, party: Party) -> WithdrawalReason? {
  members = @members(team)
  if @way_out(party.place) is none { return :cut_off }
  if party.missed >= @procedure.missed_check_limit { return :out_of_contact }
  if @is_last_chance(team, party.place, 2) { return :time_up }
  if members.any(person => @now >= @reading_due_at(person) + @procedure.reading_grace) {
    return :reading_overdue
  }

  if @ready().is_empty() and party.relieves is none { return :no_standby }
  if members.size < party.size { return :split }
  if party.relieves is some(other) and not @inside.has(other) { return :relief_done }
  if party.is_job_closed { :job_done } else { none }
}

// Returns when someone is left behind, unless the rest of the team checks out first.
fn Model.left_behind_at(self, party: Party) -> Int? {
  (try party.check_out_times.first()) + @procedure.reading_grace
}

fn Model.is_left_behind(self, party: Party) -> Bool {
  @left_behind_at(party) is some(time) and @now >= time
}

fn Model.where_to_look(self, party: Party) -> u32 {
  if not @is_left_behind(party) { return party.place }
  party.trail.last_where(((_, place)) => place != 0)?.1 else 0
}

fn Model.reason_for_relief(self, team: u32, party: Party) -> ReliefReason? {
  if @way_out(party.place) is none { return :cut_off }
  if party.missed >= @procedure.missed_check_limit { return :out_of_contact }
  if @is_left_behind(party) { return :left_behind }
  if @is_last_chance(team, party.place, 1) { :low_air } else { none }
}

fn Model.call_teams_out(edit self) {
  for team in @inside.keys() {
    party = @inside[team]
    @inside[team].called_out = party.called_out else @reason_to_leave(team, party)
  }

  // The latest team is settled first, so that each one only hands over to a team that stays.
  for place, work in copy @jobs {
    for index, team in reverse work.teams {
      is_replaced = work.teams[index + 1..].any(later => {
        @inside[later].place == place and @inside[later].called_out is none
      })

      if is_replaced {
        @inside[team].called_out = @inside[team].called_out else :handed_over
      }
    }
  }
}

fn Model.apply(edit self, report: Report) fails Refusal {
  match report {
    :checked_in(crew) => {
      if not @members(crew.team).is_empty() { fail :team_on_board }
      for wearer in crew.wearers {
        Wearer { tally, bar, cylinder_ml, litres_per_minute } = wearer
        readings: List<(Int, Int)> = [(0, bar)]
        @people.push(Person { tally, team: crew.team, cylinder_ml, litres_per_minute, readings })
      }
    }
    :sent_in(team) => @send(team, none)
    :sent_to_relieve(sent) => {
      if not @inside.has(sent.relieves) { fail :team_not_inside }
      @send(sent.team, sent.relieves)
    }
    :reading(given) => {
      edit person = @people.first_where(each => each.tally == given.tally) else fail :unknown_tally
      if edit @inside.get(person.team) is some(party) {
        if given.bar >= person.latest().1 { fail :doubtful_reading }
        party.missed = 0
      }

      person.readings.push((@now, given.bar))
    }
    :reading_corrected(given) => {
      edit person = @people.first_where(each => each.tally == given.tally) else fail :unknown_tally
      last = person.readings.size - 1
      if not @inside.has(person.team) or last == 0 { fail :nothing_to_correct }
      if given.read_at != person.readings[last].0 { fail :not_latest_reading }
      if given.bar >= person.readings[last - 1].1 { fail :doubtful_reading }
      person.readings[last].1 = given.bar
    }
    :passed(checkpoint) => {
      edit party = @inside.get(checkpoint.team) else fail :team_not_inside
      if checkpoint.place >= @place_count { fail :unknown_place }
      (party.place, party.missed) = (checkpoint.place, 0)
      party.trail.push((@now, checkpoint.place))
    }
    :missed_check(team) => {
      edit party = @inside.get(team) else fail :team_not_inside
      party.missed += 1
    }
    :blocked(passage) | :cleared(passage) => {
      if passage >= @passages.size { fail :unknown_passage }
      if report is :blocked(_) {
        _ = @blocked.add(passage)
      } else {
        _ = @blocked.swap_remove(passage)
      }
    }
    :checked_out(tally) => {
      index = @people.find_where(each => each.tally == tally) else fail :unknown_tally
      person = @people.remove(index)
      if edit @inside.get(person.team) is some(party) { party.check_out_times.push(@now) }
      if @members(person.team).is_empty() { @inside.retain((team, _) => team != person.team) }
      for place in @jobs.keys() { @jobs[place].teams.retain(team => @inside.has(team)) }
    }
    :job_opened(job) => {
      if job.place >= @place_count { fail :unknown_place }
      if job.place == 0 or job.work_seconds == 0 or @jobs.has(job.place) { fail :bad_job }
      @jobs[job.place] = Work { stay: job.work_seconds }
    }
    :assigned(given) => {
      if not @jobs.has(given.place) { fail :unknown_job }
      if @inside.get(given.team) is some(party) {
        has_job = @jobs.any((_, work) => work.teams.has(given.team))
        if party.called_out is not none or party.relieves is not none or has_job {
          fail :team_not_free
        }
      } else {
        @send(given.team, none)
      }

      @jobs[given.place].teams.push(given.team)
    }
    :job_closed(place) => {
      work = @jobs.get(place) else fail :unknown_job
      for team in work.teams { @inside[team].is_job_closed = true }
      @jobs.retain((other, _) => other != place)
    }
  }
}

fn Model.send(edit self, team: u32, relieves: u32?) fails Refusal {
  if not @waiting().has(team) { fail :team_not_waiting }
  if not @ready().has(team) { fail :team_not_ready }
  if @ready().size < 2 { fail :no_standby }
  @inside[team] = Party { relieves, size: @members(team).size, went_in_at: @now }
  for edit person in @people {
    if person.team == team { person.readings = [(@now, person.latest().1)] }
  }
}

// `given` is the library's status, and is only used for its routes.
fn Model.status(self, given: Status) -> Status {
  Status {
    now: u32(@now),
    waiting: @waiting()
      .map(team => Crew { team, wearers: @members(team).map(each => each.wearer()) }),
    standby: @ready(),
    inside: @inside.map((team, party) => {
      route = given.inside.first_where(shown => shown.team == team)?.route_ahead
      @team_status(team, party, @route_ahead(team, party, route))
    }),
    jobs: @jobs.keys().map(place => @job_status(place)),
  }
}

fn Person.wearer(self) -> Wearer {
  bar = u16(@latest().1)
  Wearer { tally: @tally, bar, cylinder_ml: @cylinder_ml, litres_per_minute: @litres_per_minute }
}

fn Model.first_to_leave(self, team: u32) -> Person {
  @members(team).sorted_by(person => @reserve_at(person))[0]
}

fn Model.route_ahead(self, team: u32, party: Party, given: Route?) -> Route? {
  if party.called_out is not none { return none }
  for call in @standing {
    if call is :relieve(relief) and relief.responder == :on_its_way(team) { return relief.route }
  }

  goal = match party.relieves {
    some(helped) => @where_to_look(@inside[helped])
    none => try @jobs.keys().first_where(place => @jobs[place].teams.has(team))
  }

  @checked_route(given, party.place, goal)
}

fn Model.team_status(self, team: u32, party: Party, take route_ahead: Route? = none) -> TeamStatus {
  first = @first_to_leave(team)
  way_out = @way_out(party.place)
  timing = way_out.map(walk => Timing {
    turn_back_at: @reserve_at(first) - @procedure.relief_delay - 2 * walk,
    relief_due_at: @reserve_at(first) - @procedure.relief_delay - walk,
    way_out_seconds: walk,
    relief_seconds: walk + @procedure.relief_delay,
  })

  members = @members(team).map(person => MemberStatus {
    tally: person.tally,
    bar: max(person.millibars_at(@now), 0) / 1000,
    millibars_per_second: person.rate(),
    read_at: u32(person.latest().0),
    way_out_bar: way_out.map(walk => (walk * person.rate()).ceil_div(1000)),
  })

  TeamStatus {
    team,
    place: party.place,
    missed_checks: party.missed,
    timing,
    first_to_leave: first.tally,
    members,
    route_ahead,
  }
}

fn Model.turn_back_at(self, team: u32, place: u32) -> Int? {
  @reserve_at(@first_to_leave(team)) - @procedure.relief_delay - 2 * (try @way_out(place))
}

fn Model.current_team(self, place: u32) -> u32? {
  @jobs[place].teams.last_where(team => @inside[team].called_out is none)
}

fn Model.due_time(self, place: u32) -> Int? {
  team = try @current_team(place)
  own = @turn_back_at(team, @inside[team].place) else panic("a team that's cut off is called out")
  min(own, try @turn_back_at(team, place)) - @procedure.relief_delay - (try @way_out(place))
}

fn Model.job_status(self, place: u32) -> JobStatus {
  JobStatus {
    place,
    work_seconds: @jobs[place].stay,
    current_team: @current_team(place),
    due_at: @due_time(place),
  }
}

// Two routes can be equally quick, so this takes the one that the library gave, if it's right.
fn Model.checked_route(self, given: Route?, from: u32, to: u32) -> Route? {
  expect given?.seconds == @quickest(from, to)

  route = try given
  var here: u32 = from, walked = 0
  for leg in route.legs {
    passage = @passages[leg.passage]
    expect not @blocked.has(leg.passage)
    expect [(passage.from, passage.to), (passage.to, passage.from)].has((here, leg.to))
    here = leg.to
    walked += passage.seconds
  }

  expect here == to and walked == route.seconds
  route
}

// Sends a team into a copy of the model, and sees whether its time is up at any report on the way.
fn Model.can_reach(self, team: u32, route: Route?) -> Bool {
  legs = route?.legs else return true
  var trial = Model { ..self, timeline: [] }
  trial.send(team, none) catch _ { panic("it's ready, and so is another") }
  trial.can_walk(team, legs)
}

// The same for a team that's inside, from its last checkpoint.
fn Model.can_walk(self, team: u32, legs: [Leg]) -> Bool {
  party = @inside[team]
  var trial = Model { ..self, timeline: [] }, place = party.place
  for index, leg in legs {
    seconds = @passages[leg.passage].seconds
    trial.now = if index == 0 {
      max((party.trail.last()?.0 else party.went_in_at) + seconds, @now)
    } else {
      trial.now + seconds
    }

    if trial.is_last_chance(team, place, 2) { return false }
    place = leg.to
    if trial.is_last_chance(team, place, 2) { return false }
  }

  not trial.is_last_chance(team, place, 2)
}

// Whether a relief team counts as on its way. Where equally quick routes differ on that, it goes by
// the one that the library shows for it, and may be left out only if one of them is too much.
fn Model.counts(self, helper: u32, goal: u32, given: [Call]) -> Bool {
  party = @inside[helper]
  if party.called_out is not none { return false }
  for call in given {
    if call is :relieve(relief) and relief.responder == :on_its_way(helper) {
      return relief.route.map(route => @can_walk(helper, route.legs)) else true
    }
  }

  @routes(party.place, goal)
    .filter(route => route.seconds == @quickest(party.place, goal))
    .all(route => @can_walk(helper, route.legs))
}

// `given` is the library's calls, and is only used for their routes.
fn Model.reliefs(self, given: [Call]) -> List<Relief> {
  var reliefs = List<Relief>()
  for team in @inside.keys().sorted_by(team => @reserve_at(@first_to_leave(team))) {
    reason = @reason_for_relief(team, @inside[team]) else continue
    goal = @where_to_look(@inside[team])
    helpers = @inside.keys()
      .filter(other => @inside[other].relieves == team and @counts(other, goal, given))

    (responder, from) = match helpers.first() {
      some(helper) => (Responder.on_its_way(helper), @inside[helper].place)
      none => (Responder.nobody, u32(0))
    }

    route = @checked_route(route_in(given, "relieve {team}"), from, goal)
    reliefs.push(Relief { team, reason, responder, route })
  }

  at_door = reliefs.filter(relief => relief.reason is :low_air and @inside[relief.team].place == 0)
  reliefs = reliefs.filter(relief => relief.route is not none and not at_door.has(relief))
    + reliefs.filter(relief => relief.route is none)
    + at_door

  var ready = @ready()
  for edit relief in reliefs {
    if relief.responder is :on_its_way(_) or ready.size < 2 { continue }
    index = ready.find_where(team => @can_reach(team, relief.route)) else continue
    relief.responder = :send(ready.remove(index))
  }

  reliefs
}

// Sends a team into a copy of the model, and returns how long it has once it's walked to a place.
fn Model.time_to_work(self, team: u32, place: u32) -> Int? {
  var trial = Model { ..self, timeline: [] }
  trial.send(team, none) catch _ { panic("it's ready, and so is another") }
  (try trial.turn_back_at(team, place)) - @now - (try @quickest(0, place))
}

fn Model.take_overs(self, given: [Call], reliefs: [Relief]) -> List<TakeOver> {
  var ready = @ready().filter(team => reliefs.all(relief => relief.responder != :send(team)))
  var take_overs = List<TakeOver>()
  for place, work in @jobs {
    if @due_time(place) is some(time) and time > @now { continue }
    route = @checked_route(route_in(given, "take over {place}"), 0, place)
    able = ready.filter(team => {
      ready.size >= 2
        and @can_reach(team, route)
        and @time_to_work(team, place) is some(seconds)
        and seconds >= work.stay
    })

    take_overs.push(TakeOver { place, team: able.first(), route })
    ready.retain(team => team != able.first())
  }

  take_overs
}

fn Model.calls(self, given: [Call]) -> List<Call> {
  reliefs = @reliefs(given)
  take_overs = @take_overs(given, reliefs)
  var calls = reliefs.map(relief => Call.relieve(relief))
    + take_overs.map(take_over => Call.take_over(take_over))
  for_jobs = take_overs.count(take_over => take_over.route is not none and take_over.team is none)
  var teams_needed = reliefs.count(relief => relief.responder is :nobody) + for_jobs
  if (not @inside.is_empty() or for_jobs > 0) and @ready().is_empty() { teams_needed += 1 }
  if teams_needed > 0 { calls.push(:ready_teams(teams_needed)) }

  for team, party in @inside {
    reason = party.called_out else continue
    route = @checked_route(route_in(given, "withdraw {team}"), party.place, 0)
    calls.push(:withdraw(Withdrawal { team, reason, route }))
  }

  for team, party in @inside {
    for person in @members(team) {
      if party.missed > 0 or @now >= @reading_due_at(person) {
        calls.push(:read_gauge(person.tally))
      }
    }
  }

  calls
}

fn route_in(calls: [Call], wanted: Str) -> Route? {
  match try calls.first_where(call => matter(call) == wanted) {
    :relieve(relief) => relief.route
    :withdraw(withdrawal) => withdrawal.route
    :take_over(take_over) => take_over.route
    :ready_teams(_) | :read_gauge(_) => none
  }
}

fn Model.log(edit self, take event: Event) { @timeline.push(Entry { at: u32(@now), event }) }

// Works out the calls that stand now, and logs how they've changed.
fn Model.update_calls(edit self, given: [Call]) {
  @call_teams_out()
  jobs = @jobs.keys().map(place => @job_status(place))
  for job in jobs {
    if not @logged_jobs.has(job) { @log(:job_retimed(job)) }
  }

  @logged_jobs = jobs
  before = replace(edit @standing, @calls(given))
  after = copy @standing
  for call in before {
    if not after.map(matter).has(matter(call)) { @log(:ended(call)) }
  }

  for call in after {
    match before.first_where(other => matter(other) == matter(call)) {
      none => @log(:called(call))
      some(was) => if was != call { @log(:revised(call)) }
    }
  }
}

fn Model.turn_backs(self) -> List<TurnBack> {
  @inside.map((team, party) => @team_status(team, party)).map(shown => TurnBack {
    team: shown.team,
    at: shown.timing?.turn_back_at,
    first_to_leave: shown.first_to_leave,
  })
}

fn Model.report(edit self, report: Report) fails Refusal {
  before = @turn_backs()
  @apply(report) catch why {
    @log(:refused(Refused { report, why }))
    fail why
  }

  @log(:reported(report))
  for turn_back in @turn_backs() {
    if not before.has(turn_back) { @log(:retimed(turn_back)) }
  }
}

// Returns the time at which a step happens.
fn Model.time_of(self, step: Step) -> u32 {
  time = match step {
    :wait(seconds) => @now + seconds
    :wait_for(deadline, team, seat, is_early) => {
      (@time_due(deadline, team, seat) else @now) - if is_early { 1 } else { 0 }
    }
    else => @now
  }

  u32(time.clamp(@now, u32.max_value()))
}

fn Model.time_due(self, deadline: Deadline, team: u32, seat: u32) -> Int? {
  party = try @inside.get(team)
  members = @members(team)
  person = members[seat % members.size]
  match deadline {
    :reading => @reading_due_at(person)
    :grace => @reading_due_at(person) + @procedure.reading_grace
    :turn_back => @reserve_at(person) - @procedure.relief_delay - 2 * (try @way_out(party.place))
    :relief => @reserve_at(person) - @procedure.relief_delay - (try @way_out(party.place))
    :left_behind => @left_behind_at(party)
    :next_team => @due_time(try @jobs.keys().first_where(place => @jobs[place].teams.has(team)))
  }
}

// The reading is 2 bar higher than the last if `bars` is 0, so that some aren't believed.
fn Model.reading_after(self, tally: u32, bars: u8) -> Report {
  was = @people.first_where(person => person.tally == tally)?.latest().1 else 300
  reading(tally, u16(max(was + 2 - bars, 0)))
}

// Returns the time and the figure of the reading `back` before their last, if there is one.
fn Model.past_reading(self, tally: u32, back: Int) -> (Int, Int) {
  readings = @people.first_where(person => person.tally == tally)?.readings else []
  readings.get(readings.size - 1 - back) else (@now, 300)
}

// As `reading_after`, but it's measured from the reading `back` before their last.
fn Model.correction_after(self, tally: u32, bars: u8, back: Int, read_at: Int) -> Report {
  corrected(tally, u16(max(@past_reading(tally, back).1 + 2 - bars, 0)), u32(read_at))
}

fn Model.reports_for(self, step: Step) -> List<Report> {
  // A number may be one too high, and is then refused.
  places = @place_count + 1
  passages = u32(@passages.size + 1)
  match step {
    :wait(_) | :wait_for(_, _, _, _) | :backdate(_) => []
    :check_in(team, last, effort) => {
      var wearers = List.filled_by(last, seat => Wearer {
        tally: team * 10 + u32(seat),
        bar: 300,
        cylinder_ml: 6800,
        litres_per_minute: 40,
      })

      litres_per_minute = 3 + 3 * u16(effort)
      wearers.push(Wearer {
        tally: team * 10 + last,
        bar: 300,
        cylinder_ml: 5000,
        litres_per_minute,
      })

      [:checked_in(Crew { team, wearers })]
    }
    :send_in(team) => [:sent_in(team)]
    :relieve(team, relieves) => [sent_to_relieve(team, relieves)]
    :lose_air(team, seat, bars) => [@reading_after(team * 10 + seat, bars)]
    :lose_air_except(team, seat, bars) => {
      others = @members(team).filter(person => person.tally != team * 10 + seat)
      others.map(person => @reading_after(person.tally, bars))
    }
    :correct(team, seat, bars) | :correct_earlier(team, seat, bars) => {
      tally = team * 10 + seat
      back = if step is :correct(_, _, _) { 0 } else { 1 }
      [@correction_after(tally, bars, 1, @past_reading(tally, back).0)]
    }
    :mistype(team, seat, typed, bars) => [
      @reading_after(team * 10 + seat, typed),
      @correction_after(team * 10 + seat, bars, 0, @now),
    ]
    :pass(team, place) => [passed(team, place % places)]
    :miss(team) => [:missed_check(team)]
    :block(passage) => [:blocked(passage % passages)]
    :clear(passage) => [:cleared(passage % passages)]
    :check_out(team, seat) => [:checked_out(team * 10 + seat)]
    :check_out_all(team) => @members(team).map(person => Report.checked_out(person.tally))
    :open_job(place, stay) => [job_opened(place % places, 10 * u32(stay))]
    :assign(team, number) => [assigned(team, @job_place(number))]
    :arrive(team) =>
      @jobs.keys().filter(place => @jobs[place].teams.has(team)).map(place => passed(team, place))
    :close_job(number) => [:job_closed(@job_place(number))]
  }
}

// Most numbers choose an open job, if there is one.
fn Model.job_place(self, number: u32) -> u32 {
  if @jobs.is_empty() or number >= 10 { number % 5 } else { @jobs.keys()[number % @jobs.size] }
}

// Returns the calls that stand, going only by the timeline.
fn replayed_calls(drill: Drill) -> List<Call> {
  var calls = List<Call>()
  for entry in drill.timeline(0) {
    match entry.event {
      :called(call) => calls.push(call)
      :revised(call) => {
        index = calls.find_where(other => matter(other) == matter(call)) else panic("it was called")
        calls[index] = call
      }
      :ended(call) => _ = calls.remove(calls.find(call) else panic("it was called"))
      :reported(_) | :refused(_) | :retimed(_) | :job_retimed(_) => {}
    }
  }

  calls
}

fn matter(call: Call) -> Text {
  match call {
    :relieve(relief) => "relieve {relief.team}"
    :ready_teams(_) => "ready"
    :withdraw(withdrawal) => "withdraw {withdrawal.team}"
    :read_gauge(tally) => "read {tally}"
    :take_over(take_over) => "take over {take_over.place}"
  }
}

fn refusal_of(attempt: fn() fails Refusal) -> Refusal? {
  attempt() catch why { return why }
  none
}

fn expect_agreement(drill: Drill, model: Model) {
  expect drill.calls() == model.standing
  expect drill.status() == model.status(drill.status())
}

// Most runs would never get a team inside without this.
const opening: List<Step> = [
  :check_in(0, 3, 30),
  :check_in(1, 1, 9),
  :check_in(2, 2, 9),
  :check_in(3, 1, 60),
  :send_in(0),
  :pass(0, 2),
]

fn play(take start: Model, steps: [Step]) {
  var drill = Drill.new(start.place_count, start.passages, start.procedure), model = start
  for step in opening + steps {
    now = model.time_of(step)
    model.now = now

    // The drill itself isn't advanced before a report, since `report` has to do that.
    var advanced = copy drill
    advanced.advance(now)
    model.update_calls(advanced.calls())
    expect_agreement(advanced, model)

    reports = model.reports_for(step)
    if reports.is_empty() { drill = advanced }
    for report in reports {
      expect refusal_of(() => drill.report(now, report)) == refusal_of(() => model.report(report))
      model.update_calls(drill.calls())
      expect_agreement(drill, model)
    }

    if step is :backdate(team) and now > 0 {
      expect drill.report(now - 1, :sent_in(team)) fails :clock_went_back
      model.log(:refused(Refused { report: :sent_in(team), why: :clock_went_back }))
      expect_agreement(drill, model)
    }
  }

  expect drill.timeline(0) == model.timeline

  replayed = replayed_calls(drill)
  expect replayed.size == drill.calls().size and drill.calls().all(call => replayed.has(call))
  expect drill.timeline(0).map(entry => entry.at).is_sorted()
}

test "any drill in the house agrees with the model" (steps: List<Step>) {
  play(Model { place_count: 5, passages: house, procedure: usual }, steps)
}

test "so does one in any building, with other numbers, at any time of day" (
  rooms: Rooms,
  academy: Academy,
  now: u32,
  steps: List<Step>,
) {
  place_count = u32(rooms.size + 1)
  play(
    Model { place_count, passages: passages_of(rooms), procedure: academy.procedure(), now },
    steps,
  )
}

test "so does one with any numbers that are accepted" (procedure: Procedure, steps: List<Step>) {
  procedure.validate() catch _ { return }
  play(Model { place_count: 5, passages: house, procedure }, steps)
}

// One job has two teams, the other has none, and three teams are ready.
const jobs_under_way: List<Step> = [
  :check_in(4, 1, 20),
  :open_job(2, 30),
  :open_job(1, 60),
  :assign(1, 0),
  :assign(0, 0),
]

test "so does one that has jobs under way" (steps: List<Step>) {
  play(Model { place_count: 5, passages: house, procedure: usual }, jobs_under_way + steps)
}

test "so does one that has jobs under way in any building" (
  rooms: Rooms,
  academy: Academy,
  steps: List<Step>,
) {
  place_count = u32(rooms.size + 1)
  play(
    Model { place_count, passages: passages_of(rooms), procedure: academy.procedure() },
    jobs_under_way + steps,
  )
}

// A team on a job has given readings, so that most of its members have one to correct.
const readings_given: List<Step> = [
  :wait(100),
  :lose_air_except(0, 0, 30),
  :wait(100),
  :lose_air(0, 1, 50),
]

test "so does one that has readings to correct" (steps: List<Step>) {
  start = Model { place_count: 5, passages: house, procedure: usual }
  play(start, jobs_under_way + readings_given + steps)
}

// Team 0 is silent, and two teams have gone in for it. The first has little air to spare.
const rescue_under_way: List<Step> = [
  :check_in(4, 1, 50),
  :miss(0),
  :miss(0),
  :relieve(4, 0),
  :relieve(1, 0),
]

test "so does one that has a rescue under way" (steps: List<Step>) {
  play(Model { place_count: 5, passages: house, procedure: usual }, rescue_under_way + steps)
}

test "so does one that has a rescue under way in any building" (
  rooms: Rooms,
  academy: Academy,
  steps: List<Step>,
) {
  procedure = Procedure { ..academy.procedure(), missed_check_limit: 2 }
  play(
    Model { place_count: u32(rooms.size + 1), passages: passages_of(rooms), procedure },
    rescue_under_way + steps,
  )
}
