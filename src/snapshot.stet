// A query that takes `db` can't see whose account is disabled. So a query `x` that needs to know
// takes the request instead, and has `read` pass the rows and the accounts to `x_from`, which does
// the work and has the claims about it.
//
// Two claims on `x` carry those to the route. They say that it answers just as `x_from` does on the
// snapshot that was `taken`, and refuses only if `x_from` does. So `stet prove` fails if it changes
// an argument or the answer, or turns anyone away by itself.
import calls { CallError }
import error
import server/backend { Request }
import server/members { Members }
import server/saved_state { Database }
import ./state { State, database }

pub fn read<T: Copy + Owned>(
  request: Request,
  answer: pure fn(State, Members) -> T fails CallError,
) -> T {
  // The snapshot is what the store holds.
  claim before taken(db, accounts) {
    (any Database<State>.state returned saved { identical(saved.value, db) })
      and any Database<State>.members returned saved { identical(saved.value, accounts) }
  }

  claim if fails error.Error(_) { Database.read failed _ }

  accounts = database.members()
  database.read(request, db => {
    taken(db, accounts)
    answer(db, accounts)
  })
}

// This is only here for claims to name. It's private, so a query can't pass off other data.
fn taken(_db: State, _accounts: Members) {}

// The store stops a read that's canceled or runs out of time, whoever is asking.
pub spec fn was_cut_short() -> Bool { read failed error.Error(_) }
