// A guest's stay, and the form that they fill in as it ends.
import email { Email }
import sha256
import ../share/stay_details { GuestName }
import ../share/thing_details { Note, Verdict }

pub data Stay { leaves_at: Moment, form: Form? = none }

// The hash of the code that a guest called with. A rule can't see a call, so this is saved with
// each form and answer, for the rule to check. It's none in those that were saved before that rule.
pub type LinkHash = [u8; 32]

pub fn link_hash(code: Str) -> LinkHash { sha256.sha256(code) }

pub data Form { started_at: Moment, questions: List<Question>, link: LinkHash? = none }

// This has its own copy of the wording, which stays the same if the host rewords the thing.
pub data Question { thing_id: Text, name: Text, room: Text, hint: Text }

pub fn Stay.questions(self) -> List<Question> {
  // The guest's page and its claim both call this, so only this claim would notice a mistake in it.
  claim if @form is some(form) { result == form.questions } else { result.is_empty() }

  @form?.questions else []
}

pub fn Form.asks_about(self, thing_id: Str) -> Bool {
  claim result == any question in @questions { question.thing_id == thing_id }

  @questions.any(question => question.thing_id == thing_id)
}

pub data Answer {
  verdict: Verdict,
  note: Note,
  at: Moment,
  link: LinkHash? = none,
  // It says faulty, but its guest had left before a repair, so it didn't mark the thing. This is
  // for hosts alone, since it tells of that repair.
  is_out_of_date: Bool = false,
}

// This is saved apart from the stay, as a private row. Whoever has the code in the guest's link can
// answer as them.
pub data Guest { name: GuestName, code: Text, address: Email? = none }

// What's saved about an address outside the guest's private row.
pub type AddressHash = [u8; 32]

pub fn address_hash(address: Email) -> AddressHash {
  sha256.sha256("{address.local_part}@{address.domain}")
}

// Many guests pack the night before, and some only remember once they're home.
pub const opens_before = 24h
pub const closes_after = 72h

pub type Phase = upcoming | open | closed

pub fn Stay.phase(self, now: Moment) -> Phase {
  claim (result is :open) == (@leaves_at - 24h <= now < @leaves_at + 72h)

  if now < @leaves_at - opens_before { return :upcoming }
  if now < @leaves_at + closes_after { :open } else { :closed }
}
