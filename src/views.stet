// Decides what a caller is shown of a person, a reservation or a contact. A proof can't read SQL,
// so these claims hold for whatever rows a query returns.
import error
import json { Json }
import sql { Row }
import server/row_ids { Id }
import ./access { Alumni, Contacts, User }
import ./consent { Channel, Consent }
import ./fields { Addresses, ClassYear, Name }
import ./rules { Outcome }

// ## People

// A record as it's read.
pub data Profile is Row {
  id: Id<Alumni>,
  name: Name,
  class_year: ClassYear,
  consent: Consent,
  addresses: Addresses,
}

// A record as a caller sees it. Its fields are private, so a route can only get one from `view`.
pub type Alumnus {
  id: Id<Alumni>,
  pub readonly name: Text,
  class_year: ClassYear,
  consent: Consent,
  addresses: Addresses?,  // Only staff are shown these.
}

pub Alumnus is Json
pub Alumnus is row_ids.Searchable { skip addresses }

// Fails with 500 if the viewer may not see this person, since the query should have left them out.
pub fn Profile.view(self, viewer: User) -> Alumnus {
  claim succeeds == (viewer.class_year is none or viewer.class_year == @class_year)
  claim succeeds or fails error.Error { status: 500, .. }  // Its message is only logged.
  claim if succeeds {
    if viewer.class_year is none {
      result.addresses == @addresses
    } else {
      result.addresses is none
    }
  }

  if viewer.class_year is some(year) and year != @class_year {
    fail error.other("a volunteer's query reached another class")
  }

  addresses = if viewer.is_staff() { some(@addresses) } else { none }
  Alumnus { id: @id, name: @name, class_year: @class_year, consent: @consent, addresses }
}

// No other part of what a volunteer is shown depends on an address.
pub proof fn profiles_hide_addresses(profile: Profile, other: Addresses, viewer: User) {
  require viewer.class_year == profile.class_year

  claim Profile { ..profile, addresses: other }.view(viewer) == profile.view(viewer)
}

// ## Reservations

pub type Status = open | used | released | expired | cancelled
pub Status is Json
pub Status is Row

// A reservation as it's read, with its person's details if the query reached them.
pub data Booking is Row {
  id: Int,
  alumnus_id: Int,
  campaign_id: Int,
  volunteer_id: Int,
  channel: Channel,
  status: Status,
  cancel_reason: Text?,
  created_at: Moment,
  expires_at: Moment,
  now: Moment,
  class_year: ClassYear?,
  name: Text?,
  addresses: Addresses,
}

// Its fields are private, so a route can only get one from `view`.
pub type Reservation {
  id: Int,
  alumnus_id: Int?,  // A volunteer isn't shown this once the person has left their class.
  campaign_id: Int,
  volunteer_id: Int,
  channel: Channel,
  pub readonly status: Status,
  cancel_reason: Text?,
  created_at: Moment,
  expires_at: Moment,

  // Whom to contact, and where. These are only shown while the reservation is open.
  name: Text?,
  address: Text?,
}

pub Reservation is Json

// Whether the reservation is open, and the viewer is staff, or holds it for a classmate.
spec fn may_contact(viewer: User, booking: Booking) -> Bool {
  booking.status is :open
    and booking.now < booking.expires_at
    and (viewer.class_year is none
      or (viewer.id == booking.volunteer_id and viewer.class_year == booking.class_year))
}

pub fn Booking.view(self, viewer: User) -> Reservation {
  claim if viewer.class_year is none or viewer.class_year == @class_year {
    result.alumnus_id == @alumnus_id
  } else {
    result.alumnus_id is none
  }

  claim if not may_contact(viewer, self) { result.name is none and result.address is none }
  claim if may_contact(viewer, self) {
    result.name == @name
      and (@channel is not :call or result.address == @addresses.phone)
      and (@channel is not :email or result.address == @addresses.email)
      and (@channel is not :letter or result.address == @addresses.postal)
  }

  sees_person = viewer.is_staff() or viewer.class_year == @class_year
  is_theirs = viewer.is_staff() or viewer.id == @volunteer_id
  is_shown = sees_person and is_theirs and @status is :open and @now < @expires_at
  address: Text? = @addresses.for_channel(@channel)

  Reservation {
    id: @id,
    alumnus_id: if sees_person { some(@alumnus_id) } else { none },
    campaign_id: @campaign_id,
    volunteer_id: @volunteer_id,
    channel: @channel,
    status: @status,
    cancel_reason: @cancel_reason,
    created_at: @created_at,
    expires_at: @expires_at,
    name: if is_shown { @name } else { none },
    address: if is_shown { address } else { none },
  }
}

// No part of a reply depends on any address but the one that the viewer has reserved.
pub proof fn other_addresses_are_hidden(booking: Booking, other: Addresses, viewer: User) {
  require not may_contact(viewer, booking)
    or (booking.channel is :call and other.phone == booking.addresses.phone)
    or (booking.channel is :email and other.email == booking.addresses.email)
    or (booking.channel is :letter and other.postal == booking.addresses.postal)

  claim Booking { ..booking, addresses: other }.view(viewer) == booking.view(viewer)
}

// No part of a reply depends on who a person is, or where, once they've left the viewer's class.
pub proof fn other_classes_are_hidden(booking: Booking, other: Booking, viewer: User) {
  require viewer.class_year is not none
  require booking.class_year != viewer.class_year and other.class_year != viewer.class_year

  claim Booking {
    ..booking,
    alumnus_id: other.alumnus_id,
    class_year: other.class_year,
    name: other.name,
    addresses: other.addresses,
  }.view(viewer) == booking.view(viewer)
}

// ## Contacts

// A contact as it's read.
pub data Logged is Row {
  id: Id<Contacts>,
  alumnus_id: Int?,  // This is cleared for a volunteer once the person has left their class.
  reservation_id: Int,
  campaign_id: Int,
  volunteer_id: Int,
  channel: Channel,
  note: Text,
  is_late: Bool,
  logged_at: Moment,
  outcome: Outcome?,
  wait_until: Moment?,
  struck_at: Moment?,
  struck_by: Int?,
  strike_reason: Text?,
}

// Its fields are private, so a route can only get one from `view`.
pub type Contact {
  id: Id<Contacts>,
  alumnus_id: Int?,
  reservation_id: Int,
  campaign_id: Int,
  volunteer_id: Int,
  channel: Channel,
  note: Text,
  is_late: Bool,
  logged_at: Moment,
  outcome: Outcome?,
  wait_until: Moment?,
  struck_at: Moment?,

  // Only staff are shown these.
  struck_by: Int?,
  strike_reason: Text?,
}

pub Contact is Json
pub Contact is row_ids.Searchable

pub fn Logged.view(self, viewer: User) -> Contact {
  claim result.struck_at == @struck_at
  claim if viewer.class_year is none {
    result.struck_by == @struck_by and result.strike_reason == @strike_reason
  } else {
    result.struck_by is none and result.strike_reason is none
  }

  Contact {
    id: @id,
    alumnus_id: @alumnus_id,
    reservation_id: @reservation_id,
    campaign_id: @campaign_id,
    volunteer_id: @volunteer_id,
    channel: @channel,
    note: @note,
    is_late: @is_late,
    logged_at: @logged_at,
    outcome: @outcome,
    wait_until: @wait_until,
    struck_at: @struck_at,
    struck_by: if viewer.is_staff() { @struck_by } else { none },
    strike_reason: if viewer.is_staff() { @strike_reason } else { none },
  }
}

// No part of what a volunteer is shown depends on who struck a contact, or why.
pub proof fn strikes_hide_who_and_why(logged: Logged, by: Int?, reason: Text?, viewer: User) {
  require viewer.class_year is not none

  claim Logged { ..logged, struck_by: by, strike_reason: reason }.view(viewer)
    == logged.view(viewer)
}
