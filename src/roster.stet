// Who is in a circle, and who is waiting to be.
import time { Date }
import server/backend { Now, User }
import ./access
import ./account
import ./state { State }

pub data Friend {
  key id: Text,
  name: Text,
  habit: Text,
  since: Date,
  is_me: Bool,
  is_organizer: Bool,
}

pub data Applicant { key id: Text, name: Text, email: Text, habit: Text }
pub data Roster { members: List<Friend>, applicants: List<Applicant>, invite_code: Text }

export query list(user: User, db: State, now: Now, circle_id: Text) -> Roster {
  viewer = access.member(db, user, circle_id, now)
  members = db.members.all().under(circle_id).to_list().map((((_, id), member)) => Friend {
    id,
    name: account.name_of(db, id),
    habit: viewer.open(member.habit),
    since: member.since,
    is_me: id == viewer.id,
    is_organizer: id == viewer.circle.organizer_id,
  })

  applicants = viewer.join_requests(db).map(((id, request)) => Applicant {
    id,
    name: account.name_of(db, id),
    email: viewer.open(request.email),
    habit: viewer.open(request.habit),
  })

  Roster {
    members: members.sorted_by(it => it.name[..]),
    applicants,
    invite_code: viewer.circle.invite_code,
  }
}
