// Compares the pager with a slow and plain model, on busy random networks. The model looks at every
// search in every moment, and fills the slots tower by tower. It calls nothing of the pager's.
import json
import random
import server/scenarios { run_command }
import ./events
import ./main
import ./names { Names }
import ./network { Name, Network, Patience, PhonePlan, Plan, Timing, TowerPlan }
import ./pager { Pager }
import ./reports

const priorities: List<Text> = ["background", "data", "voice"]
const stages: List<Text> = ["last_tower", "neighbors", "area"]

data Sought {
  phone: PhonePlan,
  center: Text,
  started: Int,
  level: Int,
  began: Int,           // when this attempt did, or last dropped a page
  left_out: Set<Text>,  // the towers that have been out of service during this attempt
  arrivals: Int = 1,
  stage: Int = 0,
  paged: Map<Text, Int> = Map(),  // when each tower carried this attempt's page
  held_since: Int? = none,
  last_call: Int? = none,  // when a call last joined
}

// The searches are in the order in which they started.
data Model {
  plan: Plan,
  sought: List<Sought> = [],
  off: Set<Text> = Set(),
  unanswered: List<(Text, Int)> = [],  // each phone and moment that began a rest, until it's heard
  lines: List<Text> = [],
}

fn Model.unsent(self, one: Sought) -> List<Text> {
  center = @plan.towers.first_where(tower => tower.name == one.center) else panic("it's a tower")
  @plan.towers.filter_map(tower => {
    is_asked = tower.name == center.name
      or (one.stage >= 1 and center.neighbors.has(tower.name))
      or (one.stage == 2 and tower.area == center.area)
    is_left_out = tower.capacity == 0 or one.stage < 2 and one.left_out.has(tower.name)
    if is_asked and not is_left_out and not one.paged.has(tower.name) {
      copy tower.name
    } else {
      none
    }
  })
}

fn Model.out_of_service(self) -> Set<Text> {
  Set.of(@plan.towers.filter(tower => tower.capacity == 0).map(tower => "{tower.name}"))
}

fn Model.has_no_tower(self, one: Sought) -> Bool {
  one.paged.is_empty() and @unsent(one).is_empty()
}

fn Model.is_fed_up(self, one: Sought, now: Int) -> Bool {
  Patience { background, data, voice } = @plan.timing.patience
  one.held_since is some(since) and now - since >= [background, data, voice][one.level]
}

fn Model.is_resting(self, name: Str, now: Int) -> Bool {
  @unanswered.any(((who, moment)) => who == name and 1 <= now - moment <= @plan.timing.rest)
}

fn Model.end(edit self, at: Int, now: Int, outcome: Str) {
  one = @sought.remove(at)
  totals = "priority={priorities[one.level]} arrivals={one.arrivals} moments={now - one.started}"
  @lines.push("{now} {outcome} {totals}")
}

fn Model.arrive(edit self, now: Int, index: Int, level: Int) {
  phone = copy @plan.phones[index]
  if @off.has(phone.name) {
    @lines.push("{now} start {phone.name} {priorities[level]}")
    totals = "priority={priorities[level]} arrivals=1 moments=0"
    @lines.push("{now} give_up {phone.name} detached {totals}")
  } else if edit @sought.first_where(one => one.phone == phone) is some(one) {
    if level == 2 or level > one.level { one.held_since = none }
    if level == 2 { one.last_call = now }
    one.level = max(one.level, level)
    one.arrivals += 1
    @lines.push("{now} join {phone.name} {priorities[one.level]}")
  } else if level < 2 and @is_resting(phone.name, now) {
    @lines.push("{now} start {phone.name} {priorities[level]}")
    totals = "priority={priorities[level]} arrivals=1 moments=0"
    @lines.push("{now} give_up {phone.name} no_answer {totals}")
  } else {
    left_out = @out_of_service()
    @sought.push(Sought { phone, center: phone.tower, started: now, began: now, left_out, level })
    @lines.push("{now} start {phone.name} {priorities[level]}")
  }
}

fn Model.answer(edit self, now: Int, index: Int, tower: Str) {
  name = copy @plan.phones[index].name
  @plan.phones[index].tower = tower
  @off.swap_remove(name)
  @unanswered.retain(((who, _)) => who != name)
  match @sought.find_where(one => one.phone.name == name) {
    some(at) => @end(at, now, "found {name} {tower}")
    none => @lines.push("{now} seen {name} {tower}")
  }
}

// The index is one past the last phone's if this one is new.
fn Model.attach(edit self, now: Int, index: Int, phone: PhonePlan) {
  if index == @plan.phones.size { @plan.phones.push(phone) } else { @plan.phones[index] = phone }
  @off.swap_remove(phone.name)
  @unanswered.retain(((who, _)) => who != phone.name)
  if @sought.find_where(one => one.phone.name == phone.name) is some(at) {
    @end(at, now, "found {phone.name} {phone.tower}")
  }

  @lines.push("{now} attached {phone.name} {phone.tower}")
}

fn Model.detach(edit self, now: Int, index: Int) {
  name = copy @plan.phones[index].name
  @off.add(name)
  if @sought.find_where(one => one.phone.name == name) is some(at) {
    @end(at, now, "give_up {name} detached")
  }

  @lines.push("{now} detached {name}")
}

fn Model.set_capacity(edit self, now: Int, index: Int, capacity: Size) {
  name = copy @plan.towers[index].name
  if capacity == 0 {
    for at in 0..@sought.size {
      if @unsent(@sought[at]).has(name) { @sought[at].began = now }
      @sought[at].left_out.add(name)
    }
  }

  @plan.towers[index].capacity = capacity
  @lines.push("{now} capacity {name} {capacity}")
}

fn Model.run_timers(edit self, now: Int, cutoff: Int) {
  for at in reverse 0..@sought.size {
    one = copy @sought[at]
    if one.paged.any((_, sent) => cutoff < sent + @plan.timing.answer_timeout) { continue }
    if @has_no_tower(one) and one.stage < 2 and cutoff < one.began + @plan.timing.answer_timeout {
      continue
    }

    if not @unsent(one).is_empty() or @has_no_tower(one) and one.stage == 2 {
      if @is_fed_up(one, cutoff) { @end(at, now, "give_up {one.phone.name} overload") }
    } else if one.stage == 2
        and one.last_call is some(call)
        and one.paged.any((_, sent) => sent < call) {
      @sought[at] = Sought { ..one, began: now, paged: Map(), held_since: none }
      @lines.push("{now} repeat {one.phone.name} area")
    } else if one.stage == 2 {
      @end(at, now, "give_up {one.phone.name} no_answer")
      if one.paged.has(one.center) { @unanswered.push((one.phone.name, now)) }
    } else {
      @sought[at] = Sought {
        ..one,
        stage: one.stage + 1,
        began: now,
        left_out: @out_of_service(),
        paged: Map(),
        held_since: none,
      }

      @lines.push("{now} widen {one.phone.name} {stages[one.stage + 1]}")
    }
  }
}

fn Model.fill_slots(edit self, now: Int) {
  for at in 0..@sought.size {
    one = copy @sought[at]
    if one.stage == 2 and @has_no_tower(one) and now % one.phone.cycle == one.phone.offset {
      @sought[at].held_since = one.held_since else now
    }
  }

  for tower in copy @plan.towers {
    var room: Int = tower.capacity
    for level in [2, 1, 0] {
      for at in 0..@sought.size {
        one = copy @sought[at]
        if one.level != level or now % one.phone.cycle != one.phone.offset { continue }
        if @is_fed_up(one, now) or not @unsent(one).has(tower.name) { continue }
        if room > 0 {
          room -= 1
          @sought[at].paged[tower.name] = now
          @lines.push("{now} page {one.phone.name} {tower.name}")
        } else {
          @sought[at].held_since = one.held_since else now
        }
      }
    }
  }
}

fn random_plan(edit rng: random.Rng, has_rest: Bool) -> Plan {
  names: List<Name> = List.filled_by(rng.between(1, 5), index => "t{index}")
  towers = names.map(name => TowerPlan {
    name,
    area: "area{rng.below(2)}",
    capacity: [0, 1, 1, 1, 1, 2, 2, 3][rng.below(8)],
    neighbors: names.filter(other => other != name and rng.chance(0.3)),
  })

  phones = List.filled_by(rng.between(1, 8), index => {
    cycle = rng.between(1, 6)
    tower = names[rng.below(names.size)]
    PhonePlan { name: "p{index}", tower, cycle, offset: rng.below(cycle) }
  })

  background = rng.between(1, 5)
  data = background + rng.between(1, 5)
  patience = Patience { background, data, voice: data + rng.between(1, 5) }
  var timing = Timing { answer_timeout: rng.between(1, 6), patience }
  if has_rest { timing.rest = [1, 2, 5, 10, 30, 1_000_000_000][rng.below(6)] }
  Plan { timing, towers, phones }
}

// A rest comes only after a whole search, so the events go on for longer if there may be one.
fn events_end(has_rest: Bool) -> Int {
  if has_rest { 100 } else { 50 }
}

// Gives the model a random event, and returns its line of input, without the moment. Only the
// arrivals and answers are drawn unless `has_changes` is set.
fn Model.random_event(edit self, edit rng: random.Rng, now: Int, has_changes: Bool) -> Text {
  index = rng.below(@plan.phones.size)
  tower = copy @plan.towers[rng.below(@plan.towers.size)].name
  if has_changes and rng.chance(0.1) {
    @detach(now, index)
    return "detach p{index}"
  }

  if has_changes and rng.chance(0.1) {
    at = if rng.chance(0.3) { @plan.phones.size } else { index }
    cycle = rng.between(1, 6)
    phone = PhonePlan { name: "p{at}", tower, cycle, offset: rng.below(cycle) }
    @attach(now, at, phone)
    return "attach p{at} {tower} {cycle} {phone.offset}"
  }

  if has_changes and rng.chance(0.3) {
    at = rng.below(@plan.towers.size)
    capacity: Size = [0, 0, 1, 1, 2][rng.below(5)]
    @set_capacity(now, at, capacity)
    return "capacity t{at} {capacity}"
  }

  if rng.chance(0.8) {
    level = rng.below(3)
    @arrive(now, index, level)
    return "{priorities[level]} p{index}"
  }

  @answer(now, index, tower)
  "answer p{index} {tower}"
}

fn compare(seed: i128, has_changes: Bool, has_rest: Bool) {
  var rng = random.new(seed)
  plan = random_plan(edit rng, has_rest)
  end = events_end(has_rest)
  var pager = Pager.new(Network.new(plan)), model = Model { plan }
  for now in 0..end + 150 {
    var printed = ""
    pager.skip_to(now)
    while now < end and rng.chance(0.5) {
      line = model.random_event(edit rng, now, has_changes)
      reply = pager.handle(events.parse(Names.of(pager.net), line.words().list()))
      printed.add(reply.lines(pager.net))
    }

    // Now and then a moment is missed, as when the worker is held up.
    if now >= end or rng.chance(0.95) {
      // Now and then the worker is behind with its input, too.
      cutoff = if now < end and rng.chance(0.1) { now - rng.between(1, 4) } else { now }
      model.run_timers(now, cutoff)
      model.fill_slots(now)

      // The pager runs only the moments that it asks for.
      if pager.next_due() == now {
        told = pager.run_moment(cutoff)
        printed.add(reports.lines(pager.net, told))
      }
    }

    expect printed.lines().map(line => copy line).sorted() == model.lines.sorted()
    model.lines.clear()
  }

  expect pager.searches.is_empty() and pager.next_due() is none
}

test "the pager agrees with the model, and every search ends" (seed: u32) {
  compare(seed, has_changes: each(false, true), has_rest: each(false, true))
}

test "the same, for 500 fixed networks" {
  has_changes = each(false, true)
  has_rest = each(false, true)
  for seed in 0..500 { compare(seed, has_changes, has_rest) }
}

// This covers what the proofs don't: the network's file, the lines of input and the printing.
test "the whole replay command agrees with the model" (seed: u32) with scenarios {
  var rng = random.new(seed)
  has_rest = each(false, true)
  plan = random_plan(edit rng, has_rest)
  end = events_end(has_rest)
  var model = Model { plan }, input = ""
  has_changes = each(false, true)
  for now in 0..end + 150 {
    while now < end and rng.chance(0.6) {
      input.add("{now} {model.random_event(edit rng, now, has_changes)}\n")
    }

    model.run_timers(now, cutoff: now)
    model.fill_slots(now)
  }

  file = json.encode(plan)
  scenarios.run(main.main, autostart: false, files: [("net", file.bytes)], () => {
    result = run_command("replay net -", input: input)
    expect result.exit_code == 0 and result.stderr == ""
    lines = result.stdout.lines().map(line => copy line)
    expect lines.sorted() == model.lines.sorted()
    expect lines.map(line => line.cut(' ').0.to_int() else -1).is_sorted()
  })
}
