// The ways to find the store's rows other than by their keys.
import server/private_rows { Private }
import server/store
import ./state { House, Invitation }
import ./stay { Answer, Guest, Stay, link_hash }
import ./thing { Thing }

pub data HouseIndexes { owner: store.Index<Text> }

pub HouseIndexes is store.Indexes<Text, House> {
  fn add_keys(edit self, _id: Text, house: House) { @owner.add(house.owner_id) }
}

pub data CohostIndexes { account: store.Index<Text> }

pub CohostIndexes is store.Indexes<(Text, Text), Moment> {
  fn add_keys(edit self, key: (Text, Text), _since: Moment) { @account.add(key.1) }
}

pub data InvitationIndexes { link: store.Index<[u8; 32]> }

pub InvitationIndexes is store.Indexes<Text, Invitation> {
  fn add_keys(edit self, _house_id: Text, invitation: Invitation) {
    @link.add_unique(invitation.code_hash)
  }
}

pub data ThingIndexes { in_use_at: store.Index<Text> }

pub ThingIndexes is store.Indexes<(Text, Text), Thing> {
  fn add_keys(edit self, key: (Text, Text), thing: Thing) {
    if not thing.is_paused { @in_use_at.add(key.0) }
  }
}

// `checkout` keeps each house's stays together, and `leaving` has them all in one order.
pub data StayIndexes {
  checkout: store.Index<(Text, Moment)>,
  leaving: store.Index<Moment>,
  asked: store.Index<Text>,
}

pub StayIndexes is store.Indexes<(Text, Text), Stay> {
  fn add_keys(edit self, key: (Text, Text), saved: Stay) {
    claim every id: Text {
      @asked.has(id) == ((old @asked).has(id) or (saved.form is some(form) and form.asks_about(id)))
    }

    @checkout.add((key.0, saved.leaves_at))
    @leaving.add(saved.leaves_at)
    for question in saved.questions() { @asked.add(question.thing_id) }
  }
}

// An index's keys aren't private, so a link is found by the hash of its code.
pub data GuestIndexes { link: store.Index<[u8; 32]> }

pub GuestIndexes is store.Indexes<(Text, Text), Private<Guest>> {
  fn add_keys(edit self, _key: (Text, Text), guest: Private<Guest>) {
    @link.add_unique(link_hash(guest.read_for_index(@link).code))
  }
}

pub data AnswerIndexes { time: store.Index<(Text, Text, Moment)> }

pub AnswerIndexes is store.Indexes<(Text, Text, Text), Answer> {
  fn add_keys(edit self, key: (Text, Text, Text), answer: Answer) {
    @time.add((key.0, key.1, answer.at))
  }
}
