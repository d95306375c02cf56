// When each search next needs attention, so that a moment costs nothing for the searches that wait.
import sorted { SortedMap }
import ./network { PhoneId }

pub type Agenda { pub readonly due: Map<PhoneId, Int>, in_order: SortedMap<(Int, PhoneId), ()> }
  // The two hold the same entries.
  claim @in_order.is_valid()
  claim every phone, moment in @due { @in_order.has((moment, phone)) }
  claim every entry in @in_order.entries() { @due.get(entry.key.1) == entry.key.0 }

pub fn Agenda.new() -> Agenda {
  claim result.due.is_empty()

  Agenda { due: Map(), in_order: SortedMap.new() }
}

// Replaces any moment that the phone had before.
pub fn Agenda.set(edit self, phone: PhoneId, moment: Int) {
  claim @due.get(phone) == moment
  claim every other: PhoneId { other == phone or @due.get(other) == (old @due).get(other) }

  @cancel(phone)
  @due[phone] = moment
  _ = @in_order.put((moment, phone), ())
}

pub fn Agenda.cancel(edit self, phone: PhoneId) {
  claim not @due.has(phone)
  claim every other: PhoneId { other == phone or @due.get(other) == (old @due).get(other) }

  if @due.swap_remove(phone) is some(moment) { _ = @in_order.remove((moment, phone)) }
}

pub fn Agenda.first_moment(self) -> Int? {
  claim (result is none) == @due.is_empty()
  claim every _, moment in @due { result is some(first) and first <= moment }

  (try @in_order.first()).key.0
}

// Removes and returns the phones that are due at `now`, or were due before it.
pub fn Agenda.take_due(edit self, now: Int) -> List<PhoneId> {
  claim result.all_distinct(phone => phone)
  claim every phone: PhoneId {
    result.has(phone) == ((old @due).get(phone) is some(moment) and moment <= now)
  }

  claim every phone: PhoneId {
    @due.get(phone) == if result.has(phone) { none } else { (old @due).get(phone) }
  }

  var phones = List<PhoneId>()
  while @in_order.first() is some(first) and first.key.0 <= now {
    invariant every phone: PhoneId {
      @due.get(phone) == if phones.has(phone) { none } else { (old @due).get(phone) }
    }

    phone = first.key.1
    phones.push(phone)
    @cancel(phone)
  }

  phones
}
