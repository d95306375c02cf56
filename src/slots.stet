// The towers' broadcast slots for one moment. Every page that's sent is booked here first.
import ./network { Network, PhoneId, TowerId }

pub data Page { phone: PhoneId, tower: TowerId }

// The phone is one of the network's, and this is one of its listening moments.
pub spec fn is_listening(net: Network, phone: PhoneId, moment: Int) -> Bool {
  net.phones.get(Int(phone)) is some(known)
    and moment.floor_mod(known.listening.cycle) == known.listening.offset
}

pub spec fn load(pages: [Page], tower: TowerId) -> Int { pages.count(page => page.tower == tower) }

pub spec fn booked_for(pages: [Page], phone: PhoneId) -> Int {
  pages.count(page => page.phone == phone)
}

pub spec fn booked_at(pages: [Page], phone: PhoneId, tower: TowerId) -> Int {
  pages.count(page => page.phone == phone and page.tower == tower)
}

pub spec fn capacity(net: Network, tower: TowerId) -> Int {
  if net.towers.get(Int(tower)) is some(known) { known.capacity } else { 0 }
}

pub type Slots {
  pub readonly net: read Network,
  pub readonly moment: Int,
  pub readonly pages: List<Page> = [],
  loads: Map<TowerId, Int> = Map(),
}
  // A phone is paged only at its own listening moments.
  claim every page in @pages { is_listening(@net, page.phone, @moment) }
  // No tower's slot is overfilled.
  claim every tower: TowerId { load(@pages, tower) <= capacity(@net, tower) }
  claim every tower: TowerId { (@loads.get(tower) else 0) == load(@pages, tower) }

pub fn Slots.new(net: Network, moment: Int) -> Slots { Slots { net, moment } }

// Returns false if the tower's slot is full.
pub fn Slots.book(edit self, page: Page) -> Bool {
  proved require is_listening(@net, page.phone, @moment)

  // A page is never turned away while there's room for it.
  claim result == (load(old @pages, page.tower) < capacity(@net, page.tower))
  claim @pages == if result { old @pages + [page] } else { old @pages }

  taken = @loads.get(page.tower) else 0
  if taken >= @net.towers[page.tower].capacity { return false }
  @loads[page.tower] = taken + 1
  @pages.push(page)
  true
}
