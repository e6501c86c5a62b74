// A member's standing offer, which promises their spare days ahead of a miss.
import calls { Edit }
import server/backend { Now, Request, User }
import server/members { Members }
import ./access { Viewer }
import ./account
import ./journal { Journal }
import ./namesakes { Name, Namesakes }
import ./offer_plan
import ./rows { KeepBack, Offer }
import ./snapshot
import ./state { State }

// `left_out` has ids.
pub data Terms { keep_back: KeepBack, left_out: List<Text> }

// Someone whom the user can leave out.
pub data Candidate { key id: Text, name: Name }

pub data MyOffer { terms: Terms?, friends: List<Candidate>, wants_email: Bool }

export query mine(user: User, db: State, now: Now, circle_id: Text) -> MyOffer {
  claim succeeds == (db.is_member(circle_id, user.id) and db.circles.has(circle_id))
  claim if succeeds { are_as_saved(result.terms, db, circle_id, user.id) }

  viewer = access.member(db, user, circle_id, now)
  MyOffer {
    terms: own_terms(db, viewer),
    friends: candidates(db, viewer),
    wants_email: db.wants_email(circle_id, user.id),
  }
}

spec fn are_as_saved(terms: Terms?, db: State, circle_id: Str, person_id: Str) -> Bool {
  saved = db.offers.row((circle_id, person_id))
  terms?.keep_back == saved?.keep_back and terms?.left_out == saved?.left_out
}

// Makes the user's offer, or changes it.
export mutation save(
  user: User,
  edit db: State,
  now: Now,
  circle_id: Text,
  change: Edit<Terms?>,
) -> Terms? {
  claim if fails { identical(db, old db) }
  claim if succeeds
      and change.over(
        own_terms(old db, access.member(old db, user, circle_id, now))
      ) returns wanted {
    are_as_saved(wanted, db, circle_id, user.id)
  }

  viewer = access.member(db, user, circle_id, now)
  terms = change.over(own_terms(db, viewer)) else fail calls.invalid("Say what to keep back.")
  if candidate_ids(db, viewer).count(id => terms.left_out.has(id)) != terms.left_out.size {
    fail calls.invalid("You can only leave out friends from this circle, once each.")
  }

  db.offers.put((circle_id, user.id), Offer {
    keep_back: terms.keep_back,
    left_out: terms.left_out,
  })

  terms
}

export mutation withdraw(user: User, edit db: State, now: Now, circle_id: Text) {
  claim succeeds == ((old db).is_member(circle_id, user.id) and (old db).circles.has(circle_id))
  claim if succeeds { db.offers.row((circle_id, user.id)) is none }

  _ = access.member(db, user, circle_id, now)
  db.offers.remove((circle_id, user.id))
}

// Turns the emails about rescues and pauses on or off, whether or not the user has an offer. It's
// in this file only because a route's address has its file's name.
export mutation set_email(user: User, edit db: State, now: Now, circle_id: Text, is_on: Bool) {
  _ = access.member(db, user, circle_id, now)
  db.email_choices.put((circle_id, user.id), is_on)
}

// `will_rescue` has the names of those whom the user's own offer would cover.
pub type Forecast = nothing_at_stake | needs_a_friend | will_rescue(List<Text>)

export query forecast(user: User, request: Request, now: Now, circle_id: Text) -> Forecast {
  claim if succeeds {
    any snapshot.taken(db, accounts) returned _ {
      forecast_from(user, db, accounts, now, circle_id) returns answer and identical(result, answer)
    }
  }

  claim if fails and not snapshot.was_cut_short() {
    any snapshot.taken(db, accounts) returned _ {
      forecast_from(user, db, accounts, now, circle_id) fails _
    }
  }

  snapshot.read(request, (db, accounts) => forecast_from(user, db, accounts, now, circle_id))
}

fn forecast_from(user: User, db: State, accounts: Members, now: Now, circle_id: Str) -> Forecast {
  claim succeeds == (db.is_member(circle_id, user.id) and db.circles.has(circle_id))
  claim if succeeds
      and Journal.for_viewer(db, access.member(db, user, circle_id, now)) returns history {
    (result is :nothing_at_stake) == not history.streak(db, accounts).is_on_the_line
  }

  history = Journal.for_viewer(db, access.member(db, user, circle_id, now))
  if not history.streak(db, accounts).is_on_the_line { return :nothing_at_stake }
  gifts = offer_plan.gifts(db, accounts, history) else return :needs_a_friend
  own = gifts.filter(gift => gift.giver_id == user.id)
  :will_rescue(own.map(gift => account.name_of(db, gift.friend_id)))
}

fn own_terms(db: State, viewer: Viewer) -> Terms? {
  viewer.offer(db).map(offer => Terms { keep_back: offer.keep_back, left_out: offer.left_out })
}

// The user isn't among them, so sharing the user's own name makes nobody a namesake here.
fn candidates(db: State, viewer: Viewer) -> List<Candidate> {
  ids = candidate_ids(db, viewer)
  namesakes = Namesakes.among(db, ids)
  ids.map(id => Candidate { id, name: namesakes.name_in_offer(db, viewer, id) })
}

// Those who have left are listed too, since they may still need covering, or come back.
fn candidate_ids(db: State, viewer: Viewer) -> List<Text> {
  var ids = Journal.for_viewer(db, viewer).people.map(person => person.person_id)

  // The journal forgets someone who left on the day that they joined.
  for id in viewer.offer(db)?.left_out else [] {
    if not ids.has(id) { ids.push(id) }
  }

  ids.filter(id => id != viewer.id)
}
