// Who may do what. Queries and mutations get their rows from these functions, and don't test the
// user themselves. Everyone who has been invited sees every trackway, so a function that reads rows
// asks for a `User`, which an export that's open to visitors doesn't have.
import calls
import server/backend { Tx, User }
import ./records { Trackway }
import ./roles { Role }
import ./state { State }

// Refuses anyone else. `deed` finishes the sentence "Only the scientist can".
pub fn check_scientist(tx: Tx, deed: Str) {
  if tx.role < Role.scientist.rank() { fail calls.forbidden("Only the scientist can {deed}.") }
}

// Every trackway, with its id, oldest first.
pub fn trackways(db: State, _user: User) -> List<(Text, Trackway)> { db.trackways.all().to_list() }
