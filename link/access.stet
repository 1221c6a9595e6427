// Decides when a station may speak, and what it says to keep the circle going. This is the
// protocol without the bytes. This file has its state, and the ways in which a station leaves.

import ./address { Address, addresses_between, distance, is_between }
import ./call { Call, Purpose }
import ./frame { Control, Invitation, Priority, Token }
import ./ledger { Ledger }
import ./newcomers { Newcomers }
import ./queue { Entry, Queue }
import ./search { Search }
import ./silence { Silence }
import ./timing { Instant, PayloadSize, Settings, Span, Time, Turn, envelope_size, gap, is_early }

part access/listening, access/promises, access/reserving, access/speaking, access/terms

pub type Standing =
  | waiting     // It's outside the circle, and will answer an invitation.
  | refused     // It's waiting too, but the circle had no room for its reservation.
  | mismatched  // It's waiting too, but was invited by a station with other settings.
  | invited     // It has answered an invitation, and hopes for the token.
  | member
  | left  // Its host has taken it out of the circle. It still receives messages.

pub type Action = send_queued(Priority) | send(Control)

type Phase =
  | idle
  | holding
  | passing(Attempt)  // It has sent the token, and is listening for its successor to begin.
  | answering(Address, Instant)  // It owes this caller an answer, from this time on.
  | collecting(Call)

type Attempt = first | second

pub type Access {
  pub readonly settings: Settings,
  pub readonly address: Address,
  // The reservation that's in force, and the one that its host last asked for.
  pub readonly reservation: Span,
  pub readonly asked: Span,
  // How many urgent messages cost more than `asked`, so that no turn has to look through them.
  pub readonly oversize_count: Size = 0,
  capacity: Span,
  pub readonly standing: Standing = :waiting,
  wants_place: Bool = true,
  pub readonly successor: Address,
  // The station whose invitation it last took up.
  pub readonly inviter: Address? = none,
  phase: Phase = :idle,
  is_cable_busy: Bool = false,
  pub readonly silence: Silence,
  // When the token last arrived, if it has since this station joined.
  pub readonly arrived: Time? = none,
  pub readonly turn: Turn = Turn.empty(),
  pub readonly ledger: Ledger = Ledger {},
  newcomers: Newcomers = Newcomers.new(),
} where settings.share(max(reservation, asked)) <= capacity == settings.capacity()
  // Spare time only comes with a token that has arrived, and doesn't outlast it.
  claim every pub method except [hear_control] {
    if @has_token() and @turn.spare > 0 {
      (old self).has_token() and @turn.spare <= old @turn.spare
    }
  }

  // Nothing that the host asks for loses the token, changes a turn or unseats a member. Only what
  // the station sends or hears can.
  claim every pub method except [poll, signal_began, hear_noise, hear_message, hear_control] {
    if old @phase is :holding or old @standing is :member {
      @phase == old @phase
        and @turn == old @turn
        and (@standing is :member) == (old @standing is :member)
    }
  }

  // One that has left has nothing more to send, so its host can stop.
  claim every pub method {
    if (old self).can_stop_if_left() { @can_stop_if_left() }
  }

  // A station wants a place until it's told to leave.
  claim every pub method except [leave] { @wants_place or not old @wants_place }

  // Only what it hears from another address can invite it.
  claim @inviter != @address
  claim every pub method except [hear_control] {
    @inviter == old @inviter and (@standing is not :invited or old @standing is :invited)
  }

  // Noise and messages neither put a station in the circle nor take it out.
  claim every pub method except [poll, hear_control] {
    (@standing is :member) == (old @standing is :member)
  }

  // A request stands until the next.
  claim every pub method except [ask] { @asked == old @asked }

  // No turn has more time than the reservation in force.
  claim every pub method {
    if (old self).keeps_to_reservation() { @keeps_to_reservation() }
  }

  // Only a token that it hears, or one that it makes, changes a member's reservation.
  claim every pub method except [poll, hear_control] {
    if @standing is :member { @reservation == old @reservation }
  }

// Returns none if the reservation would overrun the target even on an empty cable.
pub fn Access.new(settings: Settings, address: Address, reservation: Span, now: Time) -> Access? {
  claim (result is none) == (settings.share(reservation) > settings.capacity())
  claim if result is some(access) { access.wants_place and access.inviter is none }
  claim if result is some(access) { access.keeps_to_reservation() and access.can_stop_if_left() }

  capacity = try Span.of(settings.capacity())
  if settings.share(reservation) > capacity { return none }
  Access {
    settings,
    address,
    reservation,
    asked: reservation,
    capacity,
    successor: address,
    silence: Silence(now),
  }
}

pub fn Access.is_idle(self) -> Bool { @phase is :idle }

fn Access.share(self) -> Span { @settings.share(@reservation) }

// A station that's in the circle, is about to be, or holds the token, leaves as it passes that on.
pub fn Access.leave(edit self) {
  @wants_place = false
  if @phase is not :holding { @finish_leaving_if_outside() }
}

fn Access.finish_leaving_if_outside(edit self) {
  if @standing is :waiting | :refused | :mismatched {
    @standing = :left
    @phase = :idle
    @grow_outside()
  }
}

pub fn Access.rejoin(edit self) {
  claim @wants_place

  @wants_place = true
  if @standing is :left {
    @standing = :waiting
    @silence.forget_wait()
  }
}

// Every way out of the circle, or out of being invited, comes through here. A station that wants
// its place back doesn't take a larger reservation, which might keep it out. One that doesn't has
// yet to leave while it has a token to pass on.
fn Access.stand_outside<n>(edit self, reason: Standing, urgent: Queue<n>) {
  // An outsider has already given up all the time that it can.
  has_time_to_give = @standing is :member and @asked < @reservation
  @standing = if @wants_place or @phase is :holding { reason } else { :left }
  if has_time_to_give { @shrink_outside(() => urgent.longest()) }
  if @standing is :left { @grow_outside() }
}
