// The other keys by which rows are found.
import time { Date }
import server/store
import ./rows { Circle, Cover, Evening, JoinRequest, Member }
import ./state { CircleId, PersonDay, PersonId }

pub data CircleKeys { invite_code: store.Index<Text>, founding: store.Index<(PersonId, Date)> }

pub CircleKeys is store.Indexes<CircleId, Circle> {
  fn add_keys(edit self, _id: CircleId, circle: Circle) {
    @invite_code.add_unique(circle.invite_code)
    @founding.add((circle.founder_id, circle.started_on))
  }
}

pub data ByApplicant { person: store.Index<PersonId> }

pub ByApplicant is store.Indexes<(CircleId, PersonId), JoinRequest> {
  fn add_keys(edit self, key: (CircleId, PersonId), _request: JoinRequest) { @person.add(key.1) }
}

pub data ByMember { person: store.Index<PersonId> }

pub ByMember is store.Indexes<(CircleId, PersonId), Member> {
  fn add_keys(edit self, key: (CircleId, PersonId), _member: Member) { @person.add(key.1) }
}

pub data ByGiver { giver: store.Index<(CircleId, PersonId)> }

pub ByGiver is store.Indexes<PersonDay, Cover> {
  fn add_keys(edit self, key: PersonDay, cover: Cover) { @giver.add((key.0, cover.giver_id)) }
}

pub data ByNextLook { next_look: store.Due }

pub ByNextLook is store.Indexes<CircleId, Evening> {
  fn add_keys(edit self, _id: CircleId, evening: Evening) { @next_look.add(evening.next_look) }
}
