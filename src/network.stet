// The towers, the phones and the timings. While the worker runs, phones may attach and capacities
// may change.
//
// Time is counted in moments, from 0. Each tower has one broadcast slot in each moment.
import json { Json }

pub type TowerId = index of Network.towers
pub type PhoneId = index of Network.phones

// A number of moments. The limit only keeps sums of them far from overflowing.
pub type Span = Int where 1 <= it <= 1_000_000_000

// How long a phone rests after a search that it didn't answer, or 0 for no rest.
pub type Rest = Int where 0 <= it <= 1_000_000_000

// A name is one word in a line of input or output.
pub type Name = Text where is_word(it), "must be one word"

fn is_word(text: Str) -> Bool {
  not text.is_empty() and text.chars.all(c => not c.is_space() and not c.is_unsafe_to_print())
}

// How long a search of each priority waits for room at a full tower.
pub data Patience { background: Span = 200, data: Span = 500, voice: Span = 1500 }
  where background < data < voice, "must rise from background to data to voice"

pub data Timing {
  moment_ms: Span = 10,
  answer_timeout: Span = 20,  // how long an attempt waits after its last page
  patience: Patience = Patience {},
  rest: Rest = 0,
}

pub data Listening { cycle: Span, offset: Size } where offset < cycle

pub fn Listening.includes(self, moment: Int) -> Bool { moment.floor_mod(@cycle) == @offset }

// Returns the first listening moment that isn't before `from`.
pub fn Listening.next(self, from: Int) -> Int {
  claim from <= result < from + @cycle
  claim result.floor_mod(@cycle) == @offset
  claim every moment in from..result { moment.floor_mod(@cycle) != @offset }

  from + (@offset - from).floor_mod(@cycle)
}

pub data Tower { name: Text, area: Text, capacity: Size, neighbors: List<TowerId> }
pub data Phone { name: Text, first_tower: TowerId, listening: Listening }

pub type Network {
  pub readonly timing: Timing,
  pub readonly towers: List<Tower> = [],
  pub readonly phones: List<Phone> = [],
  areas: Map<Text, List<TowerId>> = Map(),
  tower_ids: Map<Text, TowerId> = Map(),
}
  // A name leads to the tower that has it.
  claim every name, id in @tower_ids { @towers.get(Int(id)) is some(tower) and tower.name == name }
  // A tower lists each neighbor once, and isn't its own.
  claim every id: TowerId {
    if @towers.get(Int(id)) is some(tower) {
      tower.neighbors.all_distinct(each => each) and not tower.neighbors.has(id)
    }
  }

  // Each area lists just the towers that are in it, once each.
  claim every _, members in @areas { members.all_distinct(each => each) }
  claim every area, members in @areas {
    every id in members { @towers.get(Int(id)) is some(tower) and tower.area == area }
  }

  claim every id: TowerId {
    if @towers.get(Int(id)) is some(tower) {
      @areas.get(tower.area) is some(members) and members.has(id)
    }
  }

pub spec fn Network.is_neighbor(self, tower: TowerId, of: TowerId) -> Bool {
  @towers.get(Int(of)) is some(center) and center.neighbors.has(tower)
}

pub spec fn Network.share_an_area(self, a: TowerId, b: TowerId) -> Bool {
  @towers.get(Int(a)) is some(first)
    and @towers.get(Int(b)) is some(second)
    and first.area == second.area
}

// Returns every tower in the same area as this one, including itself.
pub fn Network.area_of(self, tower: TowerId) -> [TowerId] {
  claim every other: TowerId { result.has(other) == @share_an_area(tower, other) }
  claim result.all_distinct(each => each)

  @areas[@towers[tower].area]
}

// Replaces a phone, or adds one under the next id.
pub fn Network.put_phone(edit self, id: PhoneId, take phone: Phone) {
  require Int(id) <= @phones.size

  if Int(id) < @phones.size { @phones[id] = phone } else { @phones.push(phone) }
}

pub fn Network.set_capacity(edit self, tower: TowerId, capacity: Size) {
  @towers[tower].capacity = capacity
}

// The network as its file describes it.
pub data Plan is Json {
  timing: Timing = Timing {},
  towers: List<TowerPlan>,
  phones: List<PhonePlan>,
}

pub data TowerPlan { name: Name, area: Name, capacity: Size, neighbors: List<Name> = [] }

pub data PhonePlan { name: Name, tower: Name, cycle: Span, offset: Size }
  where offset < cycle, "offset must be less than cycle"

pub type PlanError =
  | repeated_tower(Text)
  | repeated_phone(Text)
  | unknown_tower(Text)
  | bad_neighbors(Text)

pub PlanError is Shown {
  fn text(self) -> LogLine {
    match self {
      :repeated_tower(name) => "two towers are named {name}"
      :repeated_phone(name) => "two phones are named {name}"
      :unknown_tower(name) => "no tower is named {name}"
      :bad_neighbors(name) => "tower {name} lists itself as a neighbor, or lists one twice"
    }
  }
}

// The id is that of a tower with this name.
spec fn Network.is_named(self, id: TowerId, name: Text) -> Bool {
  @towers.get(Int(id)) is some(tower) and tower.name == name
}

spec fn Network.has_tower(self, at: Int, plan: TowerPlan) -> Bool {
  @towers.get(at) is some(tower)
    and (tower.name, tower.area, tower.capacity) == (plan.name, plan.area, plan.capacity)
}

spec fn Network.has_neighbors(self, at: Int, plan: TowerPlan) -> Bool {
  @towers.get(at) is some(tower)
    and tower.neighbors.size == plan.neighbors.size
    and every place, name in plan.neighbors { @is_named(tower.neighbors[place], name) }
}

spec fn Network.has_phone(self, at: Int, plan: PhonePlan) -> Bool {
  @phones.get(at) is some(phone)
    and phone.name == plan.name
    and (phone.listening.cycle, phone.listening.offset) == (plan.cycle, plan.offset)
    and @is_named(phone.first_tower, plan.tower)
}

pub fn Network.new(plan: Plan) -> Network {
  // The timings, capacities, neighbors and listening moments that the pager keeps to are the
  // plan's.
  claim if succeeds {
    result.timing == plan.timing
      and result.towers.size == plan.towers.size
      and result.phones.size == plan.phones.size
      and (every at, tower in plan.towers { result.has_tower(at, tower) })
      and (every at, tower in plan.towers { result.has_neighbors(at, tower) })
      and every at, phone in plan.phones { result.has_phone(at, phone) }
  }

  var network = Network { timing: plan.timing }
  for done, tower in plan.towers {
    invariant network.towers.size == done
      and every at in 0..done { network.has_tower(at, plan.towers[at]) }

    network.add_tower(tower)
  }

  // A neighbor may come later in the file, so they're linked once every tower is there.
  for done, tower in plan.towers {
    invariant every at, each in plan.towers { network.has_tower(at, each) }
    invariant every at in 0..done { network.has_neighbors(at, plan.towers[at]) }

    network.link_neighbors(TowerId.at(network.towers, done), tower)
  }

  var phone_names = Set<Str>()
  for done, phone in plan.phones {
    invariant network.phones.size == done
      and every at in 0..done { network.has_phone(at, plan.phones[at]) }

    if not phone_names.add(phone.name) { fail PlanError.repeated_phone(phone.name) }
    network.add_phone(phone)
  }

  network
}

fn Network.known_tower(self, name: Str) -> TowerId {
  @tower_ids.get(name) else fail PlanError.unknown_tower(name)
}

fn Network.add_tower(edit self, plan: TowerPlan) {
  if @tower_ids.has(plan.name) { fail PlanError.repeated_tower(plan.name) }
  @towers.push(Tower { name: plan.name, area: plan.area, capacity: plan.capacity, neighbors: [] })
  id = TowerId.at(@towers, @towers.size - 1)
  @tower_ids[plan.name] = id
  @areas.get_or_insert(plan.area, []).push(id)
}

fn Network.link_neighbors(edit self, id: TowerId, plan: TowerPlan) {
  neighbors = plan.neighbors.map(name => @known_tower(name))
  if neighbors.has(id) or Set.of(neighbors).size < neighbors.size {
    fail PlanError.bad_neighbors(plan.name)
  }

  @towers[id].neighbors = neighbors
}

fn Network.add_phone(edit self, plan: PhonePlan) {
  listening = Listening { cycle: plan.cycle, offset: plan.offset }
  @phones.push(Phone { name: plan.name, first_tower: @known_tower(plan.tower), listening })
}

pub fn parse(source: [u8]) -> Network { Network.new(json.decode_strict<Plan>(source)) }
