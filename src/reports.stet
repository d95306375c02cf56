// What the worker tells the rest of the network, and the line that it prints for each.
import ./network { Network, PhoneId, TowerId }
import ./search { GiveUp, Priority, Search, Stage }

pub data Report { moment: Int, phone: PhoneId, news: News }

pub type News =
  | started(Priority)
  | joined(Priority)  // the search's priority, now that another arrival shares it
  | paged(TowerId)
  | widened(Stage)
  | repeated  // the area's attempt is made again, for a call that came after its first page
  | ended(Ending)
  | seen(TowerId)  // an answer from a phone that had no search
  | attached(TowerId)
  | detached

// What the pager says to one event. A new capacity is the only news that isn't about a phone.
pub data Reply { reports: List<Report> = [], new_capacity: NewCapacity? = none }
pub data NewCapacity { moment: Int, tower: TowerId, capacity: Size }

pub data Ending { cause: Cause, priority: Priority, arrivals: Int, duration: Int }
pub type Cause = found(TowerId) | gave_up(GiveUp) | stopped | detached

// The news is of this search's end, and has its priority, its arrivals and how long it took.
pub spec fn News.is_end_of(self, search: Search, cause: Cause, now: Int) -> Bool {
  self is :ended(ending)
    and ending.cause == cause
    and ending.priority == search.priority
    and ending.arrivals == search.arrivals
    and ending.duration == now - search.started
}

pub spec fn ends_in(told: [Report], phone: PhoneId) -> Int {
  told.count(report => report.phone == phone and report.news is :ended(_))
}

// Counts the attempts that began after a timeout.
pub spec fn attempts_in(told: [Report], phone: PhoneId) -> Int {
  told.count(report => report.phone == phone and report.news is :widened(_) | :repeated)
}

pub spec fn pages_in(told: [Report], phone: PhoneId) -> Int {
  told.count(report => report.phone == phone and report.news is :paged(_))
}

pub spec fn pages_at(told: [Report], phone: PhoneId, tower: TowerId) -> Int {
  told.count(report => report.phone == phone and report.news == :paged(tower))
}

// When pages follow other reports, each count comes from just one of the two lists.
pub proof fn counts_add_up(changes: [Report], pages: [Report]) {
  require every report in changes { report.news is not :paged(_) }
  require every report in pages { report.news is :paged(_) }

  spec told = changes + pages
  claim every phone: PhoneId { ends_in(told, phone) == ends_in(changes, phone) }
  claim every phone: PhoneId { attempts_in(told, phone) == attempts_in(changes, phone) }
  claim every phone: PhoneId { pages_in(told, phone) == pages_in(pages, phone) }
  claim every phone: PhoneId {
    every tower: TowerId {
      pages_at(told, phone, tower) == pages_at(pages, phone, tower)
    }
  }

  claim every tower: TowerId {
    told.count(report => report.news == :paged(tower))
      == pages.count(report => report.news == :paged(tower))
  }
}

pub fn ended(search: Search, cause: Cause, now: Int) -> Report {
  duration = now - search.started
  ending = Ending { cause, priority: search.priority, arrivals: search.arrivals, duration }
  Report { moment: now, phone: search.phone, news: :ended(ending) }
}

pub fn Report.line(self, net: Network) -> Text {
  phone = net.phones[@phone].name
  match @news {
    :started(priority) => "{@moment} start {phone} {priority.name}\n"
    :joined(priority) => "{@moment} join {phone} {priority.name}\n"
    :paged(tower) => "{@moment} page {phone} {net.towers[tower].name}\n"
    :widened(stage) => "{@moment} widen {phone} {stage.name}\n"
    :repeated => "{@moment} repeat {phone} area\n"
    :seen(tower) => "{@moment} seen {phone} {net.towers[tower].name}\n"
    :attached(tower) => "{@moment} attached {phone} {net.towers[tower].name}\n"
    :detached => "{@moment} detached {phone}\n"
    :ended(Ending { cause, priority, arrivals, duration }) => {
      outcome = match cause {
        :found(tower) => "found {phone} {net.towers[tower].name}"
        :gave_up(reason) => "give_up {phone} {reason.name}"
        :stopped => "give_up {phone} stopped"
        :detached => "give_up {phone} detached"
      }

      "{@moment} {outcome} priority={priority.name} arrivals={arrivals} moments={duration}\n"
    }
  }
}

pub fn lines(net: Network, reports: [Report]) -> Text {
  reports.map(report => report.line(net)).join("")
}

pub fn Reply.lines(self, net: Network) -> Text {
  var text = lines(net, @reports)
  if @new_capacity is some(NewCapacity { moment, tower, capacity }) {
    text.add("{moment} capacity {net.towers[tower].name} {capacity}\n")
  }

  text
}
