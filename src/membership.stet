// Who belongs to each household, and in what role.
part of state

// A helper is a grandparent or a sitter.
pub type Role = parent | helper
pub Role is Json

pub data Member { name: Text, role: Role }

// Whoever has the code may join, once.
pub data Invitation { code_hash: [u8; 32], role: Role, made_by: Text, expires: Moment }

// `members` is keyed by account id.
pub data Household {
  name: Name,
  members: Map<Text, Member>,
  invitations: Map<Text, Invitation> = Map(),
}

pub fn Household.role_of(self, member_id: Str) -> Role? { @members.get(member_id)?.role }

pub fn Household.has_parent(self) -> Bool { @members.any((_, member) => member.role == :parent) }

// Their invitations go too, or a parent who was removed could use one to get back in.
pub fn Household.remove_member(edit self, member_id: Str) {
  claim every id: Text {
    @members.get(id) == if id == member_id { none } else { (old @members).get(id) }
  }

  claim every id, invitation in @invitations {
    invitation.made_by != member_id and (old @invitations).get(id) == invitation
  }

  @members.retain((id, _) => id != member_id)
  @invitations.retain((_, invitation) => invitation.made_by != member_id)
}

data HouseholdIndexes { member: store.Index<Text>, code_hash: store.Index<[u8; 32]> }

HouseholdIndexes is store.Indexes<Text, Household> {
  fn add_keys(edit self, _id: Text, household: Household) {
    for member_id, _ in household.members { @member.add(member_id) }
    for _, invitation in household.invitations { @code_hash.add_unique(invitation.code_hash) }
  }
}

pub fn State.role(self, household_id: Str, member_id: Str) -> Role? {
  household = try @households.get(household_id)
  household.role_of(member_id)
}

pub fn State.households_of(self, member_id: Str) -> List<Text> {
  @households.all_with_key(it => it.member, member_id).keys()
}

pub fn State.household(self, viewer: access.Viewer) -> Household {
  @households.get(viewer.household_id()) else panic("a viewer's household exists")
}

pub fn State.save_household(edit self, viewer: access.Viewer, take household: Household) {
  @households.put(viewer.household_id(), household)
}

// Makes the caller the first parent of a new household, and returns its id.
pub fn State.found_household(edit self, edit tx: Tx, name: Name) -> Text {
  id = tx.new_id()
  founder = Member { name: account_name(tx), role: :parent }
  @households.insert(id, Household { name, members: Map.of_pairs([(tx.user_id, founder)]) })
  id
}

// Adds the caller to the household that invited them, and returns its id.
pub fn State.accept_invitation(edit self, tx: Tx, code_hash: [u8; 32]) -> Text {
  (id, found) = error.found(@households.find(it => it.code_hash, code_hash))
  invitation = found.invitations.values().first_where(it => it.code_hash == code_hash)
    else panic("the index has only saved invitations")

  // A deleted account's invitations are removed a moment after the account is.
  if invitation.expires <= tx.now or tx.members.get(invitation.made_by) is none {
    fail error.not_found()
  }

  if found.members.has(tx.user_id) { fail error.conflict("You're already in this household.") }

  var household = copy found
  household.invitations.retain((_, other) => other.code_hash != code_hash)
  household.members[tx.user_id] = Member { name: account_name(tx), role: invitation.role }
  @households.put(id, household)
  id
}

// Anyone but a parent can only found a household, leave one, or use up an invitation to join in its
// role.
fn may_change_household(member_id: Str, at: Moment, before: Household?, after: Household?) -> Bool {
  if before?.role_of(member_id) == :parent { return true }

  now = after else return false
  was = before else return now.members.all((id, _) => id == member_id)
  member = now.members.get(member_id) else {
    var left = copy was
    left.remove_member(member_id)
    return now == left
  }

  var joined = Household { ..was, invitations: now.invitations }
  joined.members[member_id] = member
  if was.members.has(member_id) or now != joined { return false }

  now.invitations.all((id, kept) => was.invitations.get(id) == kept)
    and was.invitations.any((_, used) => {
      is_the_one_gone =
        was.invitations.all((id, it) => now.invitations.has(id) == (it.code_hash != used.code_hash))
      is_the_one_gone and used.role == member.role and at < used.expires
    })
}

fn account_name(tx: Tx) -> Text { error.found(tx.members.get(tx.user_id)).name }

// Takes a deleted account out of one of its households, which is deleted too if it has no other
// parent. Returns false if it was in none. Until then, the library calls this as that member.
pub fn State.remove_account(edit self, edit tx: Tx, _member_id: Str) -> Bool {
  id = @households_of(tx.user_id).first() else return false
  var household = @households.get(id) else panic("the index has only saved households")
  was_parent = household.role_of(tx.user_id) == :parent
  household.remove_member(tx.user_id)
  if was_parent and not household.has_parent() {
    @delete_household(edit tx, id)
  } else {
    @households.put(id, household)
  }

  true
}

pub fn State.delete_household(edit self, edit tx: Tx, id: Str) {
  household = @households.get(id) else panic("its callers have found it")
  for member_id, _ in household.members { tx.withhold_stored_responses(member_id) }

  // A new table won't compile until it's listed here.
  State { households: _, setups: _, trips: _, checks: _ } = self
  @households.remove(id)
  @setups.remove(id)
  _ = @trips.remove_range(:under(id))
  _ = @checks.remove_range(:under(id))
}
