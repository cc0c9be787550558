// Who may call a route. A manager's routes take an `http.Staff`, and a contractor's take an
// `AsContractor`.
import error
import server/http { SignedIn }
import server/verbs
import /src/state { manager_role }

pub check AsContractor { pub readonly caller: SignedIn<Text> }

pub AsContractor is verbs.Caller<Text> {
  checks = ["contractor"]

  fn admit(take by: SignedIn<Text>, _given: (), edit _tx: verbs.NoDatabase) -> AsContractor {
    if by.role >= manager_role {
      fail error.forbidden("Only a contractor can do that.", code: "contractors_only")
    }

    AsContractor { caller: by }
  }
}
