// The names that events may use. They're kept apart from the network, because in `run` one task
// reads the events while another owns the network.
import ./network { Network, PhoneId, TowerId }

pub type Names { towers: Map<Text, TowerId> = Map(), phones: Map<Text, PhoneId> = Map() }

// A name leads to the tower or the phone that has it.
pub spec fn Names.are_of(self, net: Network) -> Bool {
  (every name, id in @towers {
    net.towers.get(Int(id)) is some(tower) and tower.name == name
  })
    and every name, id in @phones {
      net.phones.get(Int(id)) is some(phone) and phone.name == name
    }
}

pub fn Names.of(net: Network) -> Names {
  claim result.are_of(net)

  var names = Names {}
  names.phones.reserve(net.phones.size)
  for id: TowerId, tower in net.towers { names.towers[tower.name] = id }
  for id: PhoneId, phone in net.phones { names.phones[phone.name] = id }
  names
}

pub fn Names.tower(self, name: Str) -> TowerId? { try @towers.get(name) }
pub fn Names.phone(self, name: Str) -> PhoneId? { try @phones.get(name) }
