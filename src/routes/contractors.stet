// The routes about contractors.
import json { Json }
import server/http { Created, Request, Response, Staff }
import server/members
import server/verbs { Verbs }
import /src/state { Contractor, database }

pub fn add_routes(edit router: http.Router<Text>) {
  router.with(members.slow, group => group.write("POST /contractors", hire))
}

data NewContractor is Json { name: Text, password: Text }
data ContractorView is Json { id: Text, name: Text }

fn hire(manager: Staff<Text>, request: Request, new: NewContractor) -> Response {
  password = members.hash_password(new.password, database)
  database.write(request, manager, (state, tx) => {
    member = members.add_account(edit tx, new.name, password, database)
    state.contractors.insert(member.id, Contractor { name: member.name })
    Created(ContractorView { id: member.id, name: member.name }).respond()
  })
}
