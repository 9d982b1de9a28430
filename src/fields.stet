// The limits on values that several routes accept.
import json { Json }
import sql { Row }
import server/owned
import ./consent { Channel }

pub type Name = Text
  where not it.is_blank() and it.char_count() <= 200, "must have 1 to 200 characters"

pub type ClassYear = Int where 1000 <= it <= 9999

pub type Address = Text
  where not it.is_blank() and it.char_count() <= 500, "must have 1 to 500 characters"

pub data Addresses is Json, Row { phone: Address?, email: Address?, postal: Address? }

pub fn Addresses.for_channel(self, channel: Channel) -> Address? {
  // The rules' claims call this too, so it's pinned down by itself.
  claim if channel is :call { result == @phone }
  claim if channel is :email { result == @email }
  claim if channel is :letter { result == @postal }

  match channel {
    :call => @phone
    :email => @email
    :letter => @postal
  }
}

// Reads a list's `after` and `limit` from the query string.
pub type Paging = owned.Wanted<200>
