// Decides what a caller is shown of a reservation and its person. The queries already leave out
// what a volunteer may not see, but a proof can't read SQL, so these claims hold for any rows at
// all.
import json { Json }
import sql { Row }
import ./access { User }
import ./alumni { Addresses }
import ./consent { Channel }
import ./fields { ClassYear }

pub type Status = open | used | released | expired | cancelled
pub Status is Json
pub Status is Row

// A reservation as it's read, with its person's details if the query reached them.
pub data Booking is Row {
  id: Int,
  alumnus_id: Int,
  campaign_id: Int,
  volunteer_id: Int,
  channel: Channel,
  status: Status,
  cancel_reason: Text?,
  created_at: Moment,
  expires_at: Moment,
  now: Moment,
  class_year: ClassYear?,
  name: Text?,
  addresses: Addresses,
}

// Its fields are private, so a route can only get one from `view`.
pub type Reservation {
  id: Int,
  alumnus_id: Int,
  campaign_id: Int,
  volunteer_id: Int,
  channel: Channel,
  pub readonly status: Status,
  cancel_reason: Text?,
  created_at: Moment,
  expires_at: Moment,

  // Whom to contact, and where. These are only shown while the reservation is open.
  name: Text?,
  address: Text?,
}

pub Reservation is Json

// Whether the reservation is open, and the viewer is staff, or holds it for a classmate.
spec fn may_contact(viewer: User, booking: Booking) -> Bool {
  booking.status is :open
    and booking.now < booking.expires_at
    and (viewer.class_year is none
      or (viewer.id == booking.volunteer_id and viewer.class_year == booking.class_year))
}

pub fn Booking.view(self, viewer: User) -> Reservation {
  claim if not may_contact(viewer, self) { result.name is none and result.address is none }
  claim if may_contact(viewer, self) {
    result.name == @name
      and (@channel is not :call or result.address == @addresses.phone)
      and (@channel is not :email or result.address == @addresses.email)
      and (@channel is not :letter or result.address == @addresses.postal)
  }

  is_theirs = viewer.id == @volunteer_id and viewer.class_year == @class_year
  is_shown = @status is :open and @now < @expires_at and (viewer.is_staff() or is_theirs)
  address: Text? = match @channel {
    :call => @addresses.phone
    :email => @addresses.email
    :letter => @addresses.postal
  }

  Reservation {
    id: @id,
    alumnus_id: @alumnus_id,
    campaign_id: @campaign_id,
    volunteer_id: @volunteer_id,
    channel: @channel,
    status: @status,
    cancel_reason: @cancel_reason,
    created_at: @created_at,
    expires_at: @expires_at,
    name: if is_shown { @name } else { none },
    address: if is_shown { address } else { none },
  }
}

// No part of a reply depends on any address but the one that the viewer has reserved.
pub proof fn other_addresses_are_hidden(booking: Booking, other: Addresses, viewer: User) {
  require not may_contact(viewer, booking)
    or (booking.channel is :call and other.phone == booking.addresses.phone)
    or (booking.channel is :email and other.email == booking.addresses.email)
    or (booking.channel is :letter and other.postal == booking.addresses.postal)

  claim Booking { ..booking, addresses: other }.view(viewer) == booking.view(viewer)
}
