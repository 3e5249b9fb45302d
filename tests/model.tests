// Runs generated drills through the library and through a plain model of README.md's rules, which
// keeps every reading, works in the slowest way, and calls none of the library's code.

import /drill { Drill }
import /src/calls { Call }
import /src/fixtures { house, passed, reading, usual }
import /src/report { Dispatch, Report }
import /src/team { Crew, Wearer }

// Few values, so that steps often concern the same team, person or passage.
type TeamNumber = u32 where it < 4
type Seat = u32 where it < 2
type Five = u32 where it < 5

type Step =
  | wait(u8)
  | check_in(TeamNumber, u8)
  | send_in(TeamNumber)
  | relieve(TeamNumber, TeamNumber)
  | lose_air(TeamNumber, Seat, u8)
  | pass(TeamNumber, Five)
  | miss(TeamNumber)
  | block(Five)
  | clear(Five)
  | check_out(TeamNumber, Seat)

type Person {
  tally: u32,
  team: u32,
  planned_rate: Int,
  // (time, bar). Inside, the first is from going in.
  readings: List<(Int, Int)>,
}

type Party { place: u32 = 0, missed: Int = 0, relieves: u32?, is_called_out: Bool = false }

type Model {
  now: Int = 0,
  people: List<Person> = [],
  inside: Map<u32, Party> = Map(),
  blocked: Set<u32> = Set(),
}

fn Person.latest(self) -> (Int, Int) { @readings[@readings.size - 1] }

fn Person.rate(self) -> Int {
  var rate = @planned_rate
  for index, (time, bar) in @readings {
    var (then, was) = @readings[0]
    for earlier in @readings[..index] {
      if earlier.0 + 60 <= time { (then, was) = earlier }
    }

    rate = max(rate, ((was - bar) * 1000).ceil_div(max(time - then, 60)))
  }

  rate
}

fn Person.is_into_reserve(self, time: Int) -> Bool {
  (then, bar) = @latest()
  bar * 1000 - @rate() * (time - then) < 60_000
}

fn Model.members(self, team: u32) -> List<Person> { @people.filter(person => person.team == team) }

fn Model.ready(self) -> List<u32> {
  [u32(0), 1, 2, 3].filter(team => {
    members = @members(team)
    not @inside.has(team) and members.size == 2 and members.all(each => each.latest().1 >= 240)
  })
}

// The house's routes, written out by hand for each place: their passages, and their seconds.
fn routes_out(place: u32) -> List<(List<u32>, Int)> {
  match place {
    0 => [([], 0)]
    1 => [([0], 30), ([1, 4, 3], 160)]
    2 => [([1, 0], 70), ([4, 3], 120)]
    3 => [([2, 1, 0], 120), ([2, 4, 3], 170)]
    else => [([3], 60), ([4, 1, 0], 130)]
  }
}

fn Model.way_out(self, place: u32) -> Int? {
  open = routes_out(place).filter(route => not route.0.any(passage => @blocked.has(passage)))
  (try open.map(route => route.1).min()) + [60, 40, 60, 50, 60][place]
}

// Whether someone in the team would be into their reserve, if it waited another second and then
// needed the relief delay and this many walks.
fn Model.is_last_chance(self, team: u32, place: u32, walks: Int) -> Bool {
  way_out = @way_out(place) else return true
  @members(team).any(person => person.is_into_reserve(@now + 1 + 90 + walks * way_out))
}

fn Model.call_teams_out(edit self) {
  for team in @inside.keys() {
    party = @inside[team]
    members = @members(team)
    has_to_leave = @is_last_chance(team, party.place, 2)
      or party.missed >= 2
      or members.any(person => @now >= person.latest().0 + 360)
      or @ready().is_empty()
      or members.size < 2
      or (party.relieves is some(other) and not @inside.has(other))
    if has_to_leave { @inside[team].is_called_out = true }
  }
}

// Returns whether the report should be accepted.
fn Model.apply(edit self, report: Report) -> Bool {
  match report {
    :checked_in(crew) => {
      if not @members(crew.team).is_empty() { return false }
      for wearer in crew.wearers {
        planned_rate = Int(wearer.litres_per_minute) * 10 / 3  // In a 5 litre cylinder.
        readings: List<(Int, Int)> = [(0, wearer.bar)]
        @people.push(Person { tally: wearer.tally, team: crew.team, planned_rate, readings })
      }
    }
    :sent_in(team) => return @send(team, none)
    :sent_to_relieve(sent) => return @inside.has(sent.relieves) and @send(sent.team, sent.relieves)
    :reading(given) => {
      edit person = @people.first_where(each => each.tally == given.tally) else return false
      if edit @inside.get(person.team) is some(party) {
        if given.bar >= person.latest().1 { return false }
        party.missed = 0
      }

      person.readings.push((@now, given.bar))
    }
    :passed(checkpoint) => {
      edit party = @inside.get(checkpoint.team) else return false
      (party.place, party.missed) = (checkpoint.place, 0)
    }
    :missed_check(team) => {
      edit party = @inside.get(team) else return false
      party.missed += 1
    }
    :blocked(passage) => _ = @blocked.add(passage)
    :cleared(passage) => _ = @blocked.swap_remove(passage)
    :checked_out(tally) => {
      person = @people.remove(@people.find_where(each => each.tally == tally) else return false)
      if @members(person.team).is_empty() { _ = @inside.swap_remove(person.team) }
    }
  }

  true
}

fn Model.send(edit self, team: u32, relieves: u32?) -> Bool {
  if not @ready().has(team) or @ready().size < 2 { return false }
  @inside[team] = Party { relieves }
  for edit person in @people {
    if person.team == team { person.readings = [(@now, person.latest().1)] }
  }

  true
}

// Returns the calls in words, without their routes, reasons or choice of standby team.
fn Model.calls(self) -> List<Text> {
  var calls = List<Text>(), teams_needed = if @inside.is_empty() { 0 } else { 1 }
  for team, party in @inside {
    if party.is_called_out { calls.push("withdraw {team}") }
    if party.missed >= 2 or @is_last_chance(team, party.place, 1) {
      is_helped = @inside.any((_, other) => other.relieves == team and not other.is_called_out)
      calls.push("relieve {team} {is_helped}")
      if not is_helped { teams_needed += 1 }
    }

    for person in @members(team) {
      if party.missed > 0 or @now >= person.latest().0 + 300 { calls.push("read {person.tally}") }
    }
  }

  if teams_needed > @ready().size { calls.push("ready {teams_needed - @ready().size}") }
  calls.sorted()
}

fn in_words(call: Call) -> Text {
  match call {
    :relieve(relief) => "relieve {relief.team} {relief.responder is :on_its_way(_)}"
    :ready_teams(count) => "ready {count}"
    :withdraw(withdrawal) => "withdraw {withdrawal.team}"
    :read_gauge(tally) => "read {tally}"
  }
}

fn Model.report_for(self, step: Step) -> Report? {
  match step {
    :wait(_) => none
    :check_in(team, effort) => {
      first = Wearer { tally: team * 10, bar: 300, cylinder_ml: 5000, litres_per_minute: 30 }
      second = Wearer { ..first, tally: team * 10 + 1, litres_per_minute: 3 + 3 * u16(effort) }
      Report.checked_in(Crew { team, wearers: [first, second] })
    }
    :send_in(team) => Report.sent_in(team)
    :relieve(team, relieves) => Report.sent_to_relieve(Dispatch { team, relieves })
    :lose_air(team, seat, bars) => {
      tally = team * 10 + seat
      was = @people.first_where(person => person.tally == tally)?.latest().1 else 300
      reading(tally, u16(max(was + 2 - bars, 0)))
    }
    :pass(team, place) => passed(team, place)
    :miss(team) => Report.missed_check(team)
    :block(passage) => Report.blocked(passage)
    :clear(passage) => Report.cleared(passage)
    :check_out(team, seat) => Report.checked_out(team * 10 + seat)
  }
}

// Returns the calls that stand, going only by the timeline.
fn replayed_calls(drill: Drill) -> List<Call> {
  var calls = List<Call>()
  for entry in drill.timeline(0) {
    match entry.event {
      :called(call) => calls.push(call)
      :revised(call) => {
        index = calls.find_where(other => matter(other) == matter(call)) else panic("it was called")
        calls[index] = call
      }
      :ended(call) => _ = calls.remove(calls.find(call) else panic("it was called"))
      :reported(_) | :refused(_) | :retimed(_) => {}
    }
  }

  calls
}

fn matter(call: Call) -> Text {
  match call {
    :relieve(relief) => "relieve {relief.team}"
    :ready_teams(_) => "ready"
    :withdraw(_) | :read_gauge(_) => in_words(call)
  }
}

// Most runs would never get a team inside without this.
const opening: List<Step> = [
  :check_in(0, 30),
  :check_in(1, 9),
  :check_in(2, 9),
  :check_in(3, 60),
  :send_in(0),
  :pass(0, 2),
]

test "any drill agrees with the model, and its timeline tells the same story" (steps: List<Step>) {
  var drill = Drill.new(5, house, usual), model = Model {}
  for step in opening + steps {
    if step is :wait(seconds) { model.now += seconds }
    model.call_teams_out()
    if model.report_for(step) is some(report) {
      is_accepted = {
        drill.report(u32(model.now), report)
        true
      } catch _ {
        false
      }

      expect is_accepted == model.apply(report)
      model.call_teams_out()
    } else {
      drill.advance(u32(model.now))
    }

    expect drill.calls().map(in_words).sorted() == model.calls()

    status = drill.status()
    shown = status.waiting.flat_map(crew => crew.wearers.map(wearer => wearer.tally))
      + status.inside.flat_map(team => team.members.map(member => member.tally))
    expect shown.sorted() == model.people.map(person => person.tally).sorted()
    expect status.standby.sorted() == model.ready()
  }

  replayed = replayed_calls(drill)
  expect replayed.size == drill.calls().size and drill.calls().all(call => replayed.has(call))
  expect drill.timeline(0).map(entry => entry.at).is_sorted()
}
