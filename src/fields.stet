// The limits on values that several routes accept.
import json { Json }
import sql { Row }
import server/owned

pub type Name = Text
  where not it.is_blank() and it.char_count() <= 200, "must have 1 to 200 characters"

pub type ClassYear = Int where 1000 <= it <= 9999

type Address = Text
  where not it.is_blank() and it.char_count() <= 500, "must have 1 to 500 characters"

pub data Addresses is Json, Row { phone: Address?, email: Address?, postal: Address? }

// Reads a list's `after` and `limit` from the query string.
pub type Paging = owned.Wanted<200>
