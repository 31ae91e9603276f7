// What has been mailed to one guest, and what comes next.
import ./stay { AddressHash, LinkHash }

pub type Kind = link | reminder

// A mail that the relay took, or refused for good.
pub data Attempt { kind: Kind, link: LinkHash, address: AddressHash, at: Moment, was_refused: Bool }

// A mail that the relay didn't take, but may later.
pub data Retry { link: LinkHash, at: Moment }

pub data Mailing { last: Attempt? = none, was_reminded: Bool = false, retry: Retry? = none }

const reminder_after = 24h

// Returns the next mail for a guest who has this link, and when it's due if they're waiting then.
pub fn Mailing.next(self, link: LinkHash, leaves_at: Moment) -> (Kind, Moment)? {
  if @last is some(last) and last.link == link {
    if last.was_refused or @was_reminded { return none }
    return (:reminder, max(last.at, leaves_at) + reminder_after)
  }

  (:link, leaves_at - stay.opens_before)
}

pub fn Mailing.record(edit self, attempt: Attempt) {
  if attempt.kind is :reminder and not attempt.was_refused { @was_reminded = true }
  @last = attempt
  @retry = none
}
