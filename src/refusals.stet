// What a volunteer is told when a reservation is refused.
import error
import ./rules { Refusal }

pub fn as_error(refusal: Refusal) -> error.Error {
  match refusal {
    :other_class => error.not_found()  // A volunteer isn't told who exists outside their class.
    :campaign_closed => error.conflict("the campaign is closed", code: "campaign_closed")
    :channel_not_in_campaign =>
      error.conflict("the campaign doesn't use that channel", code: "channel_not_in_campaign")
    :no_consent => error.conflict("they don't allow that kind of contact", code: "no_consent")
    :no_address => error.conflict("they have no usable address of that kind", code: "no_address")
    :already_reached =>
      error.conflict("they've been reached for this campaign", code: "already_reached")
    :asked_to_wait => error.conflict("they asked to be tried later", code: "asked_to_wait")
    :already_reserved =>
      error.conflict("they're already reserved for this campaign", code: "already_reserved")
    :cap_reached => error.conflict("they have no room under the cap", code: "cap_reached")
  }
}

pub fn quota_reached() -> error.Error {
  error.conflict("you've had your quota of reservations for 24 hours", code: "quota_reached")
}
