// When each search next needs attention, so that a moment costs nothing for the searches that wait.
import sorted { SortedSet }
import ./network { PhoneId }

pub type Agenda { due: Map<PhoneId, Int>, in_order: SortedSet<(Int, PhoneId)> }

pub fn Agenda.new() -> Agenda { Agenda { due: Map(), in_order: SortedSet.new() } }

// Replaces any moment that the phone had before.
pub fn Agenda.set(edit self, phone: PhoneId, moment: Int) {
  @cancel(phone)
  @due[phone] = moment
  _ = @in_order.add((moment, phone))
}

pub fn Agenda.cancel(edit self, phone: PhoneId) {
  if @due.swap_remove(phone) is some(moment) { _ = @in_order.remove((moment, phone)) }
}

pub fn Agenda.first_moment(self) -> Int? { (try @in_order.first()).0 }

// Removes and returns the phones that are due at `now`, or were due before it.
pub fn Agenda.take_due(edit self, now: Int) -> List<PhoneId> {
  var phones = List<PhoneId>()
  while @in_order.first() is some((moment, phone)) and moment <= now {
    phones.push(phone)
    @cancel(phone)
  }

  phones
}
