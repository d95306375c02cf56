// All the searches in progress. It has no clock and does no input or output: its caller passes on
// each event, and says when a moment has come.
import ./agenda { Agenda }
import ./network { Network, PhoneId, TowerId }
import ./reports { Report }
import ./search { Priority, Search }
import ./slots { Page, Slots }

pub type Event = arrival(PhoneId, Priority) | answer(PhoneId, TowerId)

pub type Pager {
  pub readonly net: read Network,
  pub readonly now: Int = 0,  // the first moment whose slots are still open
  pub readonly searches: Map<PhoneId, Search> = Map(),
  last_answers: Map<PhoneId, TowerId> = Map(),
  searches_started: Int = 0,
  agenda: Agenda,
}

pub fn Pager.new(net: Network) -> Pager { Pager { net, agenda: Agenda.new() } }

// An event counts before the timers and the pages of the present moment.
pub fn Pager.handle(edit self, event: Event) -> Report {
  match event {
    :arrival(phone, priority) => @arrive(phone, priority)
    :answer(phone, tower) => @answer(phone, tower)
  }
}

fn Pager.arrive(edit self, phone: PhoneId, priority: Priority) -> Report {
  if edit @searches.get(phone) is some(search) {
    search.join(priority, @now)
    @agenda.set(phone, search.next_due(@net, @now))
    return Report { moment: @now, phone, news: :joined(search.priority) }
  }

  last_tower = @last_answers.get(phone) else @net.phones[phone].first_tower
  search = Search.new(@searches_started, phone, last_tower, priority, @now)
  @searches_started += 1
  @agenda.set(phone, search.next_due(@net, @now))
  @searches[phone] = search
  Report { moment: @now, phone, news: :started(priority) }
}

fn Pager.answer(edit self, phone: PhoneId, tower: TowerId) -> Report {
  @last_answers[phone] = tower
  @agenda.cancel(phone)
  match @searches.swap_remove(phone) {
    some(search) => reports.ended(search, :found(tower), @now)
    none => Report { moment: @now, phone, news: :seen(tower) }
  }
}

// Returns the next moment that has work in it, or none if there are no searches.
pub fn Pager.next_due(self) -> Int? { max(try @agenda.first_moment(), @now) }

// Moves on to `moment`, unless that has passed. The slots in between go unused, so a page that was
// due in one waits for its phone's next listening moment.
pub fn Pager.skip_to(edit self, moment: Int) { @now = max(@now, moment) }

// Runs the present moment's timers, fills its slots, and moves on to the next moment.
pub fn Pager.run_moment(edit self) -> List<Report> {
  var due = @agenda.take_due(@now)

  // This is the order in which they get slots: the highest priority, and then the oldest search.
  due.sort_by(phone => (-@searches[phone].priority.rank, @searches[phone].serial))
  changes = @check_timers(due)
  due.retain(phone => @searches.has(phone))
  pages = @send_pages(due)

  moment = @now
  @now += 1
  for phone in due { @agenda.set(phone, @searches[phone].next_due(@net, @now)) }

  changes + pages.map(page => Report { moment, phone: page.phone, news: :paged(page.tower) })
}

fn Pager.check_timers(edit self, phones: [PhoneId]) -> List<Report> {
  var changes = List<Report>()
  for phone in phones {
    match @searches[phone].check_timers(@net, @now) {
      :carry_on => {}
      :widened(stage) => changes.push(Report { moment: @now, phone, news: :widened(stage) })
      :gave_up(reason) => {
        changes.push(reports.ended(@searches[phone], :gave_up(reason), @now))
        @searches.swap_remove(phone)
      }
    }
  }

  changes
}

fn Pager.send_pages(edit self, phones: [PhoneId]) -> List<Page> {
  var slots = Slots.new(@net, @now)
  for phone in phones { @searches[phone].send_pages(edit slots) }
  slots.pages
}
