// Finds a network's towers and phones by name. This is kept apart from the network, since only the
// commands that read events need it, and it's large.
import ./network { Network, PhoneId, TowerId }

pub type Names { towers: Map<Text, TowerId> = Map(), phones: Map<Text, PhoneId> = Map() }

// A name leads to the tower or the phone that has it.
pub spec fn Names.are_of(self, net: Network) -> Bool {
  (every name, id in @towers {
    net.towers.get(Int(id)) is some(tower) and tower.name == name
  })
    and every name, id in @phones {
      net.phones.get(Int(id)) is some(phone) and phone.name == name
    }
}

pub fn Names.of(net: Network) -> Names {
  claim result.are_of(net)

  var names = Names {}
  names.phones.reserve(2 * net.phones.size)  // Growing a large map would hold `run` up.
  for id: TowerId, tower in net.towers { names.towers[tower.name] = id }
  for id: PhoneId, phone in net.phones { names.phones[phone.name] = id }
  names
}

// Learns the names of the phones that the network has gained, which are always its last.
pub fn Names.update(edit self, net: Network) {
  claim if (old self).are_of(net) { @are_of(net) }

  for at in @phones.size..net.phones.size {
    @phones[net.phones[at].name] = PhoneId.at(net.phones, at)
  }
}

pub fn Names.tower(self, name: Str) -> TowerId? { try @towers.get(name) }
pub fn Names.phone(self, name: Str) -> PhoneId? { try @phones.get(name) }
