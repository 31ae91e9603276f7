// The people who look after a house together, such as its owner and a neighbor with a toolbox.
import calls
import sha256
import server/backend { Now, Tx, User }
import ./access
import ./account
import ./state { Invitation, State }

pub data Teammate { key id: Text, name: Text, is_owner: Bool, is_me: Bool, may_remove: Bool }

// The hash lets a page tell whether the link that it has is this invitation's.
pub data OpenInvitation { code_hash: [u8; 32], expires_at: Moment }

// Only the owner is told of the invitation.
pub data Team { hosts: List<Teammate>, may_invite: Bool, invitation: OpenInvitation? }

const invitation_lifetime = 24h * 7

export query team(user: User, db: State, now: Now, house_id: Text) -> Team {
  host = access.host(db, user, house_id)
  Team {
    hosts: db.host_ids(house_id).map(id => Teammate {
      id,
      name: account.name_of(db, id),
      is_owner: id == host.house.owner_id,
      is_me: id == user.id,
      may_remove: host.removal_refusal(id) is none,
    }),
    may_invite: host.is_owner(),
    invitation: host.open_invitation(db, now)
      .map(saved => OpenInvitation { code_hash: saved.code_hash, expires_at: saved.expires_at }),
  }
}

// Returns the code for a link that works once. Any earlier link stops working.
export mutation invite(user: User, edit db: State, edit tx: Tx, house_id: Text) -> Text {
  access.host(db, user, house_id).check_may_invite()
  code = access.new_code()
  invitation = Invitation {
    code_hash: sha256.sha256(code),
    expires_at: tx.now + invitation_lifetime,
  }

  db.invitations.put(house_id, invitation)
  tx.mark_response_secret()
  code
}

export mutation withdraw(user: User, edit db: State, house_id: Text) {
  access.host(db, user, house_id).check_may_invite()
  db.invitations.remove(house_id)
}

pub data Offer { house_name: Text, owner_name: Text }

export query offer(_user: User, db: State, now: Now, code: Text) -> Offer {
  (_, house) = access.invited_house(db, code, now)
  Offer { house_name: house.details.name, owner_name: account.name_of(db, house.owner_id) }
}

// Returns the house's id.
export mutation accept(user: User, edit db: State, edit tx: Tx, code: Text) -> Text {
  // The rules can't see the code, so this says that it's the invitation's.
  claim if succeeds {
    (old db).invitations.row(result)?.code_hash == sha256.sha256(code)
      and db.is_host(user.id, result)
      and db.cohosts.differs_only_at((old db).cohosts, (result, user.id))
  }

  (house_id, _) = access.invited_house(db, code, tx.now)
  if db.is_host(user.id, house_id) {
    fail calls.invalid("You already host this house. Send this link to your co-host.")
  }

  db.invitations.remove(house_id)
  db.cohosts.put((house_id, user.id), tx.now)
  house_id
}

export mutation remove(user: User, edit db: State, house_id: Text, id: Text) {
  if access.host(db, user, house_id).removal_refusal(id) is some(reason) {
    fail calls.forbidden(reason)
  }

  if not db.cohosts.has((house_id, id)) { fail calls.not_found("They no longer host this house.") }
  db.cohosts.remove((house_id, id))
}
