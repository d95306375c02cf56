// Plays the rest of the network: random calls and data, and phones that move about and answer.
import random { Rng }
import ./agenda { Agenda }
import ./network { Network, PhoneId, Span, TowerId }
import ./pager { Event, Pager }
import ./reports { Report }
import ./search { Priority }

// Arrivals for each moment.
pub type Rate = F64 where 0.0 <= it <= 1_000_000.0, "must be from 0 to 1000000"

pub data Traffic { moments: Span, rate: Rate, seed: Int }

// What the phones know and the pager doesn't.
type World {
  rng: Rng,
  places: Map<PhoneId, TowerId?> = Map(),  // for each phone that's sought, or none if it's off
  answers: Agenda,
}

fn World.random_arrival(edit self, net: Network) -> Event {
  phone = PhoneId.at(net.phones, @rng.below(net.phones.size))
  priority: Priority = match @rng.below(10) {
    0..=1 => :voice
    2..=4 => :data
    else => :background
  }

  :arrival(phone, priority)
}

// Decides where an idle phone has got to since it last answered.
fn World.wander(edit self, net: Network, last_tower: TowerId) -> TowerId? {
  match @rng.below(100) {
    0..=74 => last_tower
    75..=91 => @rng.choice(net.towers[last_tower].neighbors) else last_tower
    92..=97 => @rng.choice(net.area_of(last_tower))
    else => none
  }
}

// A phone that hears its page always answers in time, so the first page that it hears is the last.
fn World.observe(edit self, pager: Pager, report: Report) {
  phone = report.phone
  match report.news {
    // An arrival that a rest ends has no search.
    :started(_) => if pager.searches.get(phone) is some(search) {
      @places[phone] = @wander(pager.net, search.last_tower)
    }
    :paged(tower) => if @places[phone] == tower {
      @answers.set(phone, report.moment + @rng.between(1, pager.net.timing.answer_timeout))
    }
    :ended(_) => _ = @places.swap_remove(phone)
    :joined(_) | :widened(_) | :repeated | :seen(_) | :attached(_) | :detached => {}
  }
}

fn World.events_at(edit self, net: Network, now: Int, traffic: Traffic) -> List<Event> {
  var events: List<Event> = @answers.take_due(now).map(phone => {
    :answer(phone, @places[phone] else panic("a phone that's off hears no page"))
  })

  if now < traffic.moments and not net.phones.is_empty() {
    whole = traffic.rate.floor()
    count = whole.to_int() else panic("a Rate is small")
    for _ in 0..count { events.push(@random_arrival(net)) }
    if @rng.chance(traffic.rate - whole) { events.push(@random_arrival(net)) }
  }

  events
}

// Makes traffic for a while, and goes on until every search has ended. Passes on each report,
// with the network that it's about.
pub fn run<E>(take net: Network, traffic: Traffic, tell: fn(Network, Report) fails E) {
  // No moment that has work in it is missed, and no timer is held.
  claim before Pager.skip_to(skipping, moment) { skipping.is_idle_until(moment) }
  claim before Pager.run_moment(running, cutoff) { cutoff == running.now }

  var pager = Pager.new(net)
  var world = World { rng: random.new(traffic.seed), answers: Agenda.new() }
  loop {
    for event in world.events_at(pager.net, pager.now, traffic) {
      for report in pager.handle(event).reports {
        world.observe(pager, report)
        tell(pager.net, report)
      }
    }

    for report in pager.run_moment(cutoff: pager.now) {
      world.observe(pager, report)
      tell(pager.net, report)
    }

    // Once the traffic is over, only the moments with a page, a timer or an answer matter.
    if pager.now >= traffic.moments {
      due = pager.next_due() else return
      pager.skip_to(min(due, world.answers.first_moment() else due))
    }
  }
}
