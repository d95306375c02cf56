// The names that events may use. They're kept apart from the network, which the pager owns.
import ./network { Network, PhoneId, TowerId }

pub type Names { towers: Map<Text, TowerId> = Map(), phones: Map<Text, PhoneId> = Map() }

// A name leads to the tower or the phone that has it.
pub spec fn Names.are_of(self, net: Network) -> Bool {
  (every name, id in @towers {
    net.towers.get(Int(id)) is some(tower) and tower.name == name
  })
    and every name, id in @phones {
      net.phones.get(Int(id)) is some(phone) and phone.name == name
    }
}

pub fn Names.of(net: Network) -> Names {
  claim result.are_of(net)

  var names = Names {}
  names.phones.reserve(net.phones.size)
  for id: TowerId, tower in net.towers { names.towers[tower.name] = id }
  for id: PhoneId, phone in net.phones { names.phones[phone.name] = id }
  names
}

pub fn Names.tower(self, name: Str) -> TowerId? { try @towers.get(name) }
pub fn Names.phone(self, name: Str) -> PhoneId? { try @phones.get(name) }

// The names that the network began with, and those of the phones that have been added since.
pub type Roster { first: read Names, added: Map<Text, PhoneId> = Map() }

pub fn Roster.new(first: Names) -> Roster { Roster { first } }

pub fn Roster.tower(self, name: Str) -> TowerId? { @first.tower(name) }
pub fn Roster.phone(self, name: Str) -> PhoneId? { @first.phone(name) else try @added.get(name) }

// Returns the id that the next new phone gets.
pub fn Roster.next_phone(self) -> PhoneId { PhoneId(@first.phones.size + @added.size) }

// Gives the name the next id, unless it has one.
pub fn Roster.add_phone(edit self, name: Str) {
  if @phone(name) is none { @added.set(name, @next_phone()) }
}
