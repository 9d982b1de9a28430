// The limits on values that several routes accept.

pub type Name = Text
  where not it.is_blank() and it.char_count() <= 200, "must have 1 to 200 characters"

pub type ClassYear = Int where 1000 <= it <= 9999
