// The routes for households and their members.
import json { Json }
import server/http { Created, Reply, Request, Response, SignedIn }
import server/verbs { Verbs }
import ./names { Name }
import ./state { database, Role }

pub fn add_routes(edit router: http.Router<Text>) { router.write("POST /households", create) }

data NewHousehold is Json { name: Name }

// `role` is the caller's.
data HouseholdSummary is Json { id: Text, name: Text, role: Role }

fn create(caller: SignedIn<Text>, request: Request, new: NewHousehold) -> Response {
  database.write(request, caller, (state, tx) => {
    id = state.found_household(edit tx, new.name)
    Created(HouseholdSummary { id, name: new.name, role: :parent }).respond()
  })
}
