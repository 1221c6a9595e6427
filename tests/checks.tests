// All the checkers that watch a trial. This hands each of them the events that it needs.

import ../simulation { Bus, Event, Machine }
import ../tokenbus { Settings, Station }
import ./fault_log { FaultLog }
import ./list_log { ListLog }
import ./mail { Mail }
import ./referee { Referee, longest_payload_within, travel_time }
import ./reports { Report }

pub type Checks {
  settings: Settings,
  pub referee: Referee?,  // There's none while the cable has faults.
  pub mail: Mail = Mail.new(),
  pub lists: ListLog = ListLog.new(),
  pub faults: FaultLog = FaultLog.new(),
  reports: Map<u8, Report> = Map(),
  pub readonly standing_changes: Int = 0,
}

pub fn Checks.new(settings: Settings) -> Checks { Checks { settings, referee: Referee(settings) } }

pub fn Checks.dismiss_referee(edit self) { @referee = none }

pub fn Checks.see_switched_on(edit self, address: u8) { @reports[address] = Report() }

pub fn Checks.see_switched_off(edit self, address: u8) {
  _ = @faults.deaf_since.swap_remove(address)
  @mail.forget_queues(address)
  @lists.forget_sender(address)
}

pub fn Checks.see(edit self, event: Event, machines: Map<u8, Machine>) {
  match event.what {
    :sent(frame) => {
      if edit @referee is some(judge) { judge.see(event.time, frame, machines, @mail) }
      @mail.see_sent(event.time, frame)
      @lists.see_sent(event.time, frame, @settings)
      @faults.see_sent(event.time, frame)
    }
    :received(message) => {
      sender = machines.get(message.from) else panic("only machines send")
      receiver = machines.get(event.station) else panic("only machines receive")
      @mail.see_received(event.time - travel_time(sender, receiver), event.station, message)
      @faults.check_unhindered(event.time, 7 + message.payload.size, sender, receiver)
    }
    :became(standing) => {
      @standing_changes += 1
      report_of(edit @reports, event.station).see_standing(standing)
    }
    :got_token(rotation) => report_of(edit @reports, event.station).see_token(event.time, rotation)
    :got_list(list) => @lists.see_got(event.time, event.station, list)
    :list_ended(outcome) => @lists.see_outcome(event.time, event.station, outcome, machines)
  }
}

fn report_of(reports: Map<u8, Report>, address: u8) -> edit Report {
  reports.get(address) else panic("only machines have events")
}

// Checks a station that has asked for a reservation, and had `before` when it was last looked at.
pub fn Checks.check_request<u, b>(
  edit self,
  now: Int,
  station: Station<u, b>,
  asked: Int,
  before: Int,
) {
  expect station.asked_reservation() == asked
  (in_force, is_member) = (station.reservation(), station.standing() is :member)

  // An outsider only keeps more than it asked for if its longest urgent message takes all of that.
  if not is_member and in_force > asked {
    expect @mail.longest_size(station.address(), :urgent)
      == longest_payload_within(station.settings(), in_force)
  }

  // A member's reservation only changes as a turn starts, and to what it asked for.
  if is_member and in_force != before {
    expect in_force == asked and station.last_turn() == now
    if asked < before and edit @referee is some(judge) { judge.see_time_given_up() }
  }
}

// The events have told each station's whole story, and nobody is overdue for a token or an outcome.
pub fn Checks.check_end_of_run<u, b>(self, bus: Bus<u, b>) {
  for address, report in @reports {
    if bus.station(address) is some(station) {
      report.check(station.standing(), station.last_turn())
    }
  }

  if @referee is some(judge) { judge.check_waits(bus.now) }
  @lists.check_waits(bus.now, @settings)
}
