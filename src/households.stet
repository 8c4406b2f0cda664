// The routes for households and their members.
import error
import json { Json }
import sha256
import server/auth
import server/http { Created, Reply, Request, Response, SignedIn }
import server/verbs { Verbs }
import ./access { Viewer }
import ./packing/names { Name }
import ./state { database, Invitation, Role, State }

const invitation_lifetime = 24h * 7

pub fn add_routes(edit router: http.Router<Text>) {
  router.read("GET /households", list)
  router.write("POST /households", create)
  router.read("GET /households/:household", show)
  router.write("DELETE /households/:household", delete)
  router.write("DELETE /households/:household/members/:member", remove_member)
  router.write("POST /households/:household/invitations", invite)
  router.write("DELETE /households/:household/invitations/:invitation", withdraw)
  router.write("POST /invitations/accept", accept)
}

// `role` is the caller's.
data HouseholdSummary is Json { id: Text, name: Text, role: Role }
data HouseholdList is Json { households: List<HouseholdSummary> }

fn summarize(state: State, viewer: Viewer) -> HouseholdSummary {
  name = state.household(viewer).name
  HouseholdSummary { id: viewer.household_id(), name, role: viewer.role }
}

fn list(caller: SignedIn<Text>, request: Request) -> HouseholdList {
  database.read(request, state => {
    ids = state.households_of(caller.id)
    HouseholdList {
      households: ids.map(id => summarize(state, access.member(state, caller.id, id))),
    }
  })
}

data NewHousehold is Json { name: Name }

fn create(caller: SignedIn<Text>, request: Request, new: NewHousehold) -> Response {
  database.write(request, caller, (state, tx) => {
    id = state.found_household(edit tx, new.name)
    Created(HouseholdSummary { id, name: new.name, role: :parent }).respond()
  })
}

data MemberView { id: Text, name: Text, role: Role }
data InvitationView is Json { id: Text, role: Role, expires: Moment }

data HouseholdView is Json {
  id: Text,
  name: Text,
  members: List<MemberView>,
  invitations: List<InvitationView>?,
}

fn show(caller: SignedIn<Text>, request: Request, household: Str) -> HouseholdView {
  now = Clock.now()
  database.read(request, state => {
    viewer = access.member(state, caller.id, household)
    found = state.household(viewer)
    invitations =
      found.invitations.map((id, it) => InvitationView { id, role: it.role, expires: it.expires })
    HouseholdView {
      id: household,
      name: found.name,
      members: found.members.map((id, it) => MemberView { id, name: it.name, role: it.role }),
      invitations: if viewer.may_see_invitations() {
        invitations.filter(it => now < it.expires)
      } else {
        none
      },
    }
  })
}

fn delete(caller: SignedIn<Text>, request: Request, household: Str) -> Response {
  database.write(request, caller, (state, tx) => {
    _ = access.parent(state, tx.user_id, household)
    state.delete_household(edit tx, household)
    http.empty(204)
  })
}

fn remove_member(
  caller: SignedIn<Text>,
  request: Request,
  household: Str,
  member: Str,
) -> Response {
  database.write(request, caller, (state, tx) => {
    viewer = access.member(state, tx.user_id, household)
    viewer.permit_removal(member)
    var changed = state.household(viewer)
    if not changed.members.has(member) { fail error.not_found() }

    changed.remove_member(member)
    state.save_household(viewer, changed)
    tx.withhold_stored_responses(member)
    http.empty(204)
  })
}

data NewInvitation is Json { role: Role }

fn invite(
  caller: SignedIn<Text>,
  request: Request,
  household: Str,
  new: NewInvitation,
) -> Response {
  database.write(request, caller, (state, tx) => {
    parent = access.parent(state, tx.user_id, household)
    (id, code, expires) = (tx.new_id(), auth.new_token(), tx.now + invitation_lifetime)
    var changed = state.household(parent)
    changed.invitations.retain((_, invitation) => tx.now < invitation.expires)
    changed.invitations[id] = Invitation {
      code_hash: code.hash,
      role: new.role,
      made_by: tx.user_id,
      expires,
    }

    state.save_household(parent, changed)
    Created(InvitationView { id, role: new.role, expires }).respond().with_token("code", code)
  })
}

fn withdraw(caller: SignedIn<Text>, request: Request, household: Str, invitation: Str) -> Response {
  database.write(request, caller, (state, tx) => {
    parent = access.parent(state, tx.user_id, household)
    var changed = state.household(parent)
    _ = error.found(changed.invitations.swap_remove(invitation))
    state.save_household(parent, changed)
    http.empty(204)
  })
}

data Acceptance is Json { code: Text }

fn accept(caller: SignedIn<Text>, request: Request, acceptance: Acceptance) -> Response {
  database.write(request, caller, (state, tx) => {
    id = state.accept_invitation(tx, sha256.sha256(acceptance.code))
    http.json_of(200, summarize(state, access.member(state, tx.user_id, id)))
  })
}
