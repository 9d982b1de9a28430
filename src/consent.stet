// The ways of making contact, and which of them a person allows.
import json { Json }
import sql { Row }

pub type Channel = call | email | letter
pub Channel is Json
pub Channel is Row

// No field has a default, so consent is never assumed.
pub data Consent { call: Bool, email: Bool, letter: Bool }
pub Consent is Json

pub Consent is Row {
  call as "allows_call"
  email as "allows_email"
  letter as "allows_letter"
}

pub fn Consent.allows(self, channel: Channel) -> Bool {
  // The rules' claims call this too, so it's pinned down by itself.
  claim if channel is :call { result == @call }
  claim if channel is :email { result == @email }
  claim if channel is :letter { result == @letter }

  match channel {
    :call => @call
    :email => @email
    :letter => @letter
  }
}

pub fn Consent.with_choice(self, channel: Channel, is_allowed: Bool) -> Consent {
  claim every each: Channel {
    result.allows(each) == if each == channel { is_allowed } else { @allows(each) }
  }

  match channel {
    :call => Consent { ..self, call: is_allowed }
    :email => Consent { ..self, email: is_allowed }
    :letter => Consent { ..self, letter: is_allowed }
  }
}

// Returns consent for only what both allow.
pub fn Consent.stricter(self, other: Consent) -> Consent {
  Consent {
    call: @call and other.call,
    email: @email and other.email,
    letter: @letter and other.letter,
  }
}
