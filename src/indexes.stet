// The other keys by which rows are found.
import server/store
import ./rows { Circle, Cover, JoinRequest, Member }
import ./state { CircleId, PersonDay, PersonId }

pub data ByInviteCode { invite_code: store.Index<Text> }

pub ByInviteCode is store.Indexes<CircleId, Circle> {
  fn add_keys(edit self, _id: CircleId, circle: Circle) {
    @invite_code.add_unique(circle.invite_code)
  }
}

pub data ByApplicant { person: store.Index<PersonId> }

pub ByApplicant is store.Indexes<(CircleId, PersonId), JoinRequest> {
  fn add_keys(edit self, key: (CircleId, PersonId), _request: JoinRequest) { @person.add(key.1) }
}

pub data ByMember { person: store.Index<PersonId> }

pub ByMember is store.Indexes<(CircleId, PersonId), Member> {
  fn add_keys(edit self, key: (CircleId, PersonId), _member: Member) { @person.add(key.1) }
}

pub data ByGiver { giver: store.Index<(CircleId, PersonId)> }

pub ByGiver is store.Indexes<PersonDay, Cover> {
  fn add_keys(edit self, key: PersonDay, cover: Cover) { @giver.add((key.0, cover.giver_id)) }
}
