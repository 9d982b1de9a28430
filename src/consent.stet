// The ways of making contact, and which of them a person allows.
import json { Json }
import sql { Row }

pub type Channel = call | email | letter
pub Channel is Json
pub Channel is Row

// No field has a default, so consent is never assumed.
pub data Consent { call: Bool, email: Bool, letter: Bool }
pub Consent is Json

pub Consent is Row {
  call as "allows_call"
  email as "allows_email"
  letter as "allows_letter"
}

pub fn Consent.allows(self, channel: Channel) -> Bool {
  match channel {
    :call => @call
    :email => @email
    :letter => @letter
  }
}
