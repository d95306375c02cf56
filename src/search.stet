// The search for one phone: which towers it asks, and when it tries again or gives up.
//
// Pages go by `now`, the moment that's being run. Timers go by the `cutoff`, the moment up to which
// every event has been handled. The two are the same unless the worker is behind with its input.
import ./network { Network, Patience, PhoneId, TowerId }
import ./slots { Page, Slots, booked_at, capacity, is_listening, load }

pub table Priority | rank: Int {
  background       | 1
  data             | 2
  voice            | 3
}

pub fn patience_for(patience: Patience, priority: Priority) -> Int {
  match priority {
    :background => patience.background
    :data => patience.data
    :voice => patience.voice
  }
}

// On any network, voice outranks data and waits longer for room, and so does data over background.
pub proof fn voice_comes_first(patience: Patience) {
  claim Priority.background.rank < Priority.data.rank < Priority.voice.rank
  claim patience_for(patience, :background) < patience_for(patience, :data)
  claim patience_for(patience, :data) < patience_for(patience, :voice)
  claim patience_for(patience, :background) == patience.background
    and patience_for(patience, :data) == patience.data
    and patience_for(patience, :voice) == patience.voice
}

// How far an attempt reaches.
pub type Stage = last_tower | neighbors | area

pub type GiveUp = no_answer | overload
pub type Step = carry_on | widened(Stage) | repeated | gave_up(GiveUp)

// Each stage includes the narrower one's towers, since the phone may have missed a page or moved.
pub spec fn reaches(net: Network, last_tower: TowerId, stage: Stage, tower: TowerId) -> Bool {
  match stage {
    :last_tower => tower == last_tower
    :neighbors => tower == last_tower or net.is_neighbor(tower, last_tower)
    :area => tower == last_tower
      or net.is_neighbor(tower, last_tower)
      or net.share_an_area(last_tower, tower)
  }
}

// The stage reaches this tower, and the tower is in service.
pub spec fn can_ask(net: Network, last_tower: TowerId, stage: Stage, tower: TowerId) -> Bool {
  reaches(net, last_tower, stage, tower) and capacity(net, tower) > 0
}

fn towers_in_reach(net: Network, last_tower: TowerId, stage: Stage) -> List<TowerId> {
  claim every tower: TowerId { result.has(tower) == reaches(net, last_tower, stage, tower) }
  claim result.all_distinct(tower => tower)

  var towers: List<TowerId> = [last_tower]
  if stage is not :last_tower { towers.extend(net.towers[last_tower].neighbors) }
  if stage is :area {
    nearby = Set.of(towers)
    towers.append(net.area_of(last_tower).filter(tower => not nearby.has(tower)))
  }

  towers
}

fn area_reaches(net: Network, last_tower: TowerId, tower: TowerId) -> Bool {
  claim result == reaches(net, last_tower, :area, tower)

  center = net.towers[last_tower]
  center.area == net.towers[tower].area or center.neighbors.has(tower)
}

fn towers_to_ask(net: Network, last_tower: TowerId, stage: Stage) -> List<TowerId> {
  claim every tower: TowerId { result.has(tower) == can_ask(net, last_tower, stage, tower) }
  claim result.all_distinct(tower => tower)

  var towers = towers_in_reach(net, last_tower, stage)
  towers.retain(tower => net.towers[tower].capacity > 0)
  towers
}

pub type Search {
  pub readonly serial: Int,  // lower for a search that started earlier
  pub readonly phone: PhoneId,
  pub readonly last_tower: TowerId,
  pub readonly started: Int,
  pub readonly priority: Priority,
  pub readonly arrivals: Int = 1,
  pub readonly stage: Stage = :last_tower,
  pub readonly unsent: List<TowerId>,  // the towers that have yet to carry this attempt's page
  pub readonly answer_by: Int = 0,  // when the latest page times out, or an attempt with no tower
  pub readonly held_since: Int? = none,  // when this attempt began to wait for a full tower
  pub readonly has_paged: Bool = false,  // this attempt's first page has gone out
  pub readonly has_late_call: Bool = false,  // a call has joined since then
  // The towers that carried the area's page and then went out of service. Any working tower that
  // isn't in `unsent` has carried it too, so a search needs no list of them all.
  pub readonly paged_before_outage: List<TowerId> = [],
}
  // No tower is asked twice in one attempt.
  claim @unsent.all_distinct(tower => tower)

pub fn Search.new(
  serial: Int,
  phone: PhoneId,
  last_tower: TowerId,
  priority: Priority,
  net: Network,
  now: Int,
) -> Search {
  var search = Search { serial, phone, last_tower, started: now, priority, unsent: [] }
  search.begin_attempt(net, now)
  search
}

// What never changes in a search.
pub spec fn Search.origin(self) -> (Int, PhoneId, TowerId, Int) {
  (@serial, @phone, @last_tower, @started)
}

// This is `was` with one more arrival, at the higher priority, and with its attempt as it was.
// After a call or a higher priority, its patience has yet to start. A call is late if the attempt
// has already paged.
pub spec fn Search.is_joined(self, was: Search, priority: Priority) -> Bool {
  is_renewed = priority is :voice or priority.rank > was.priority.rank
  @priority.rank == max(was.priority.rank, priority.rank)
    and @arrivals == was.arrivals + 1
    and @origin() == was.origin()
    and (@stage, @unsent, @answer_by) == (was.stage, was.unsent, was.answer_by)
    and (@has_paged, @paged_before_outage) == (was.has_paged, was.paged_before_outage)
    and @has_late_call == (was.has_late_call or priority is :voice and was.has_paged)
    and @held_since == if is_renewed { none } else { was.held_since }
}

// Adds another arrival to the search, which carries on from where it is.
pub fn Search.join(edit self, priority: Priority) {
  claim @is_joined(old self, priority)

  // A call always gets its full patience, from when it's first turned away. More data of the same
  // kind gets none, or a steady trickle of it would never give up.
  if priority is :voice or priority.rank > @priority.rank { @held_since = none }
  if priority.rank > @priority.rank { @priority = priority }
  if priority is :voice and @has_paged { @has_late_call = true }
  @arrivals += 1
}

// Returns when the search stops asking for room, if it's waiting for any.
fn Search.patience_ends(self, net: Network) -> Int? {
  (try @held_since) + patience_for(net.timing.patience, @priority)
}

pub fn Search.is_out_of_patience(self, net: Network, moment: Int) -> Bool {
  @patience_ends(net) is some(end) and moment >= end
}

// The area's attempt has to get a page out, so with no working tower it waits as at a full one.
pub fn Search.is_waiting_for_room(self) -> Bool {
  not @unsent.is_empty() or @stage is :area and not @has_paged
}

// This attempt has sent no page, and the towers that are out of service have left it with none.
pub spec fn Search.has_no_tower(self) -> Bool { @unsent.is_empty() and not @has_paged }

pub spec fn Search.needs_room(self) -> Bool {
  if @has_no_tower() { @stage is :area } else { not @unsent.is_empty() }
}

// Every page of this attempt has been sent, and has had its time to be answered.
pub spec fn Search.has_timed_out(self, cutoff: Int) -> Bool {
  not @needs_room() and cutoff >= @answer_by
}

// This attempt hasn't yet waited at a full tower for as long as its priority allows.
pub spec fn Search.is_patient(self, net: Network, moment: Int) -> Bool {
  if @held_since is some(since) {
    moment - since < patience_for(net.timing.patience, @priority)
  } else {
    true
  }
}

// A lower priority that has been held up for at least as long is the first to stop asking for room.
pub proof fn lower_stops_first(lower: Search, higher: Search, net: Network, now: Int) {
  require lower.priority.rank < higher.priority.rank
  require lower.held_since is some(earlier)
    and higher.held_since is some(later)
    and earlier <= later

  claim if not higher.is_patient(net, now) { not lower.is_patient(net, now - 1) }
}

// It has a higher priority than the other, or the same one and didn't start later.
pub spec fn Search.goes_before(self, other: Search) -> Bool {
  @priority.rank > other.priority.rank or @priority == other.priority and @serial <= other.serial
}

pub spec fn Search.widens(self, cutoff: Int) -> Bool {
  @has_timed_out(cutoff) and @stage is not :area
}

pub spec fn Search.repeats(self, cutoff: Int) -> Bool {
  @has_timed_out(cutoff) and @stage is :area and @has_late_call
}

pub spec fn Search.tries_again(self, cutoff: Int) -> Bool { @widens(cutoff) or @repeats(cutoff) }

pub spec fn Search.next_stage(self) -> Stage {
  if @stage is :last_tower { :neighbors } else { :area }
}

pub spec fn Search.gives_up(self, net: Network, cutoff: Int) -> GiveUp? {
  if @has_timed_out(cutoff) and not @tries_again(cutoff) { return :no_answer }
  is_stuck = @needs_room() and not @is_patient(net, cutoff)
  if is_stuck and cutoff >= @answer_by { :overload } else { none }
}

pub spec fn Search.wants_slots(self, net: Network, now: Int) -> Bool {
  @needs_room() and is_listening(net, @phone, now) and @is_patient(net, now)
}

// A timer is due, or the search has a page to try, or it's turned away for the first time.
pub spec fn Search.has_work(self, net: Network, moment: Int) -> Bool {
  @tries_again(moment)
    or @gives_up(net, moment) is not none
    or @wants_slots(net, moment) and (not @unsent.is_empty() or @held_since is none)
}

pub spec fn Search.is_idle(self, net: Network, from: Int, until: Int) -> Bool {
  every moment in from..until { not @has_work(net, moment) }
}

// Once this moment's timers have run, the search has a page for this tower.
pub spec fn Search.has_page_for(self, net: Network, cutoff: Int, tower: TowerId) -> Bool {
  if not @tries_again(cutoff) { return @unsent.has(tower) }
  can_ask(net, @last_tower, @next_stage(), tower)
}

// Once this moment's timers have run, the search may send whatever pages it has.
pub spec fn Search.may_send(self, net: Network, now: Int, cutoff: Int) -> Bool {
  is_listening(net, @phone, now) and (@tries_again(cutoff) or @is_patient(net, now))
}

// This tower, which the area's attempt reaches, has carried that attempt's page.
pub spec fn Search.has_paged_at(self, net: Network, tower: TowerId) -> Bool {
  if capacity(net, tower) > 0 { not @unsent.has(tower) } else { @paged_before_outage.has(tower) }
}

// The search ends now with no answer, and its last attempt paged where the phone was last heard.
pub spec fn Search.is_unanswered_at_last_tower(self, net: Network, cutoff: Int) -> Bool {
  @gives_up(net, cutoff) == :no_answer and @has_paged_at(net, @last_tower)
}

// Whether the tower that last heard the phone has paged it, for an area's attempt that has no page
// left to send.
pub fn Search.has_paged_at_last_tower(self, net: Network) -> Bool {
  proved require @unsent.is_empty()

  claim result == @has_paged_at(net, @last_tower)

  net.towers[@last_tower].capacity > 0 or @paged_before_outage.has(@last_tower)
}

// While this tower works, it has yet to page the phone before the search can end with no answer.
pub spec fn Search.owes_page(self, net: Network, tower: TowerId) -> Bool {
  reaches(net, @last_tower, :area, tower)
    and (@stage is not :area or not @has_paged_at(net, tower) or @has_late_call)
}

// The attempt has a page for each working tower that its stage reaches, and for no other.
pub spec fn Search.asks_every_tower(self, net: Network) -> Bool {
  every tower: TowerId {
    @unsent.has(tower) == can_ask(net, @last_tower, @stage, tower)
  }
}

// The attempt asks only the working towers that its stage reaches, and none that has paged for it.
// Until its first page, the area's attempt has yet to ask them all.
pub spec fn Search.has_its_towers(self, net: Network) -> Bool {
  every tower: TowerId {
    is_asked = can_ask(net, @last_tower, @stage, tower)
    (if @unsent.has(tower) { is_asked } else { @has_paged or @stage is not :area or not is_asked })
      and if @paged_before_outage.has(tower) { @has_paged and not @unsent.has(tower) }
  }
}

// A search waits for room only at a working tower, unless even its widest attempt has none.
pub proof fn waits_for_a_working_tower(search: Search, net: Network) {
  require search.has_its_towers(net) and search.needs_room()

  claim (any tower in search.unsent { capacity(net, tower) > 0 })
    or every tower: TowerId { not can_ask(net, search.last_tower, :area, tower) }
}

// What the timers and the pages leave alone.
pub spec fn Search.is_same_search(self, was: Search) -> Bool {
  @origin() == was.origin() and @priority == was.priority and @arrivals == was.arrivals
}

// This is `was` at the start of its next attempt, which is one stage wider or the area's again.
pub spec fn Search.is_next_attempt(self, was: Search, net: Network, now: Int) -> Bool {
  only_waits = @has_no_tower() and @stage is not :area
  @is_same_search(was)
    and @stage == was.next_stage()
    and not @has_paged
    and not @has_late_call
    and @asks_every_tower(net)
    and @paged_before_outage.is_empty()
    and @answer_by == (if only_waits { now + net.timing.answer_timeout } else { was.answer_by })
    and @held_since is none
}

// Widens or repeats the attempt if it has timed out, or says that it's time to give up.
pub fn Search.check_timers(edit self, net: Network, now: Int, cutoff: Int) -> Step {
  claim match result {
    :widened(stage) =>
      (old self).widens(cutoff) and @is_next_attempt(old self, net, now) and @stage == stage
    :repeated => (old self).repeats(cutoff) and @is_next_attempt(old self, net, now)
    :gave_up(reason) => @gives_up(net, cutoff) == reason
    :carry_on => not @tries_again(cutoff) and @gives_up(net, cutoff) is none
  }

  claim result is :widened(_) | :repeated or self == old self

  // Even a search that's out of patience waits for an answer to the pages that it got out.
  if cutoff < @answer_by { return :carry_on }
  if @is_waiting_for_room() {
    return if @is_out_of_patience(net, cutoff) { :gave_up(:overload) } else { :carry_on }
  }

  step: Step = match @stage {
    :last_tower => :widened(:neighbors)
    :neighbors => :widened(:area)
    :area if @has_late_call => :repeated
    :area => return :gave_up(:no_answer)
  }

  if step is :widened(wider) { @stage = wider }
  @begin_attempt(net, now)
  step
}

fn Search.begin_attempt(edit self, net: Network, now: Int) {
  @unsent = towers_to_ask(net, @last_tower, @stage)
  @held_since = none
  @has_paged = false
  @has_late_call = false
  @paged_before_outage.clear()

  // A narrower attempt with no working tower has no page to time out from.
  if @unsent.is_empty() and @stage is not :area { @answer_by = now + net.timing.answer_timeout }
}

// What no change to a tower touches. So none starts or renews the patience.
pub spec fn Search.is_same_attempt(self, was: Search) -> Bool {
  @is_same_search(was)
    and (@stage, @held_since) == (was.stage, was.held_since)
    and (@has_paged, @has_late_call) == (was.has_paged, was.has_late_call)
}

// This is `was` without a page for the tower. If that was all that a narrower attempt had, and it
// has sent none, its timeout starts.
pub spec fn Search.has_lost(self, was: Search, tower: TowerId, net: Network, now: Int) -> Bool {
  only_waits = was.unsent.has(tower) and @has_no_tower() and @stage is not :area
  had_paged =
    @stage is :area and reaches(net, @last_tower, :area, tower) and not was.unsent.has(tower)
  @is_same_attempt(was)
    and @unsent == was.unsent.filter(each => each != tower)
    and @answer_by == (if only_waits { now + net.timing.answer_timeout } else { was.answer_by })
    and every each: TowerId {
      @paged_before_outage.has(each)
        == (was.paged_before_outage.has(each) or each == tower and had_paged)
    }
}

// This is `was` with a last page for the tower, if it's the area's attempt, reaches the tower and
// hasn't paged there.
pub spec fn Search.has_gained(self, was: Search, tower: TowerId, net: Network) -> Bool {
  gains = @stage is :area
    and reaches(net, @last_tower, :area, tower)
    and not was.paged_before_outage.has(tower)
  @is_same_attempt(was)
    and (@answer_by, @paged_before_outage) == (was.answer_by, was.paged_before_outage)
    and @unsent == if gains { was.unsent + [tower] } else { was.unsent }
}

// This is `was` after the tower has gone out of service or come into it, as the network shows.
pub spec fn Search.follows(self, was: Search, tower: TowerId, net: Network, now: Int) -> Bool {
  if capacity(net, tower) > 0 {
    @has_gained(was, tower, net)
  } else {
    @has_lost(was, tower, net, now)
  }
}

// The tower has just gone out of service, so the attempt drops any page that it had for it.
pub fn Search.lose_tower(edit self, tower: TowerId, net: Network, now: Int) {
  proved require if @unsent.has(tower) { reaches(net, @last_tower, @stage, tower) }

  claim @has_lost(old self, tower, net, now)

  if @stage is :area and not area_reaches(net, @last_tower, tower) { return }
  if not @unsent.has(tower) {
    if @stage is :area { @paged_before_outage.push_unique(tower) }
    return
  }

  @unsent.retain(each => each != tower)
  if @unsent.is_empty() and not @has_paged and @stage is not :area {
    @answer_by = now + net.timing.answer_timeout
  }
}

// The tower has just come into service. A narrower attempt leaves it to the next one.
pub fn Search.gain_tower(edit self, tower: TowerId, net: Network) {
  proved require not @unsent.has(tower)

  claim @has_gained(old self, tower, net)

  if @stage is not :area or not area_reaches(net, @last_tower, tower) { return }
  if not @paged_before_outage.has(tower) { @unsent.push(tower) }
}

// This is `was` after a moment's slots, in which this many of its pages were sent. Each page
// restarts the timeout, and the first one that's turned away starts the patience.
pub spec fn Search.is_after_pages(self, was: Search, sent: Int, net: Network, now: Int) -> Bool {
  is_crowded_out = was.wants_slots(net, now) and @needs_room()
  @is_same_search(was)
    and @stage == was.stage
    and @has_paged == (was.has_paged or sent > 0)
    and @has_late_call == was.has_late_call
    and @paged_before_outage == was.paged_before_outage
    and @has_no_tower() == was.has_no_tower()
    and (was.wants_slots(net, now) or sent == 0 and self == was)
    and @answer_by == (if sent > 0 { now + net.timing.answer_timeout } else { was.answer_by })
    and @held_since == if is_crowded_out and was.held_since is none { now } else { was.held_since }
}

// Sending pages keeps the attempt's towers.
pub proof fn pages_keep_its_towers(search: Search, was: Search, sent: Int, net: Network, now: Int) {
  require was.has_its_towers(net) and search.is_after_pages(was, sent, net, now)
  require every tower: TowerId {
    if search.unsent.has(tower) {
      was.unsent.has(tower)
    } else {
      sent > 0 or not was.unsent.has(tower)
    }
  }

  claim search.has_its_towers(net)
}

// Books the pages that fit, if the phone is listening. The rest wait for its next listening moment.
pub fn Search.send_pages(edit self, edit slots: Slots) {
  claim @is_after_pages(
    old self,
    slots.pages.size - (old slots.pages).size,
    slots.net,
    slots.moment,
  )

  // A tower is struck off just when it has room, and then it carries the page, once.
  claim every tower: TowerId {
    is_sent = (old self).wants_slots(slots.net, slots.moment)
      and (old @unsent).has(tower)
      and load(old slots.pages, tower) < capacity(slots.net, tower)
    @unsent.has(tower) == ((old @unsent).has(tower) and not is_sent)
      and load(slots.pages, tower) == load(old slots.pages, tower) + Int(is_sent)
      and booked_at(slots.pages, @phone, tower)
        == booked_at(old slots.pages, @phone, tower) + Int(is_sent)
  }

  claim slots.pages == old slots.pages + slots.pages[(old slots.pages).size..]
  claim every page in slots.pages[(old slots.pages).size..] { page.phone == @phone }

  now = slots.moment
  if not slots.net.phones[@phone].listening.includes(now) { return }
  if @is_out_of_patience(slots.net, now) { return }

  var crowded_out = List<TowerId>()
  for at, tower in @unsent {
    invariant crowded_out.all_distinct(each => each)
    invariant every each: TowerId {
      is_done = @unsent[..at].has(each)
      has_room = load(old slots.pages, each) < capacity(slots.net, each)
      crowded_out.has(each) == (is_done and not has_room)
        and load(slots.pages, each) == load(old slots.pages, each) + Int(is_done and has_room)
        and booked_at(slots.pages, @phone, each)
          == booked_at(old slots.pages, @phone, each) + Int(is_done and has_room)
    }

    if slots.book(Page { phone: @phone, tower }) {
      @answer_by = now + slots.net.timing.answer_timeout
      @has_paged = true
    } else {
      crowded_out.push(tower)
    }
  }

  @unsent = crowded_out
  if @is_waiting_for_room() and @held_since is none { @held_since = now }
}

// Returns the first moment, from `from` on, at which the search has a page to send or a timer due.
pub fn Search.next_due(self, net: Network, from: Int) -> Int {
  claim result >= from and @is_idle(net, from, result) and @has_work(net, result)

  if not @is_waiting_for_room() { return max(from, @answer_by) }
  listens = net.phones[@phone].listening.next(from)

  // With no working tower, a listening moment can only start the patience.
  if @patience_ends(net) is some(end) and (end <= listens or @unsent.is_empty()) {
    return max(from, max(end, @answer_by))
  }

  listens
}
