// Who belongs to each household, and in what role.
part of state

// A helper is a grandparent or a sitter.
pub type Role = parent | helper
pub Role is Json

pub data Member { name: Text, role: Role }

// `members` is keyed by account id.
pub data Household { name: Name, members: Map<Text, Member> }

pub fn Household.has_parent(self) -> Bool { @members.any((_, member) => member.role == :parent) }

data HouseholdIndexes { member: store.Index<Text> }

HouseholdIndexes is store.Indexes<Text, Household> {
  fn add_keys(edit self, _id: Text, household: Household) {
    for member_id, _ in household.members { @member.add(member_id) }
  }
}

// Makes the caller the first parent of a new household, and returns its id.
pub fn State.found_household(edit self, edit tx: Tx, name: Name) -> Text {
  id = tx.new_id()
  founder = Member { name: account_name(tx), role: :parent }
  @households.insert(id, Household { name, members: Map.of_pairs([(tx.user_id, founder)]) })
  id
}

fn account_name(tx: Tx) -> Text { error.found(tx.members.get(tx.user_id)).name }

// Takes a deleted account out of its households. One that has no other parent is deleted too. The
// library calls this as that member.
pub fn State.remove_account(edit self, edit tx: Tx, _member_id: Str) {
  for id in @households.all_with_key(it => it.member, tx.user_id).keys() {
    var household = @households.get(id) else panic("the index has only saved households")
    household.members.retain((member_id, _) => member_id != tx.user_id)
    if household.has_parent() { @households.put(id, household) } else { @delete_household(id) }
  }
}

pub fn State.delete_household(edit self, id: Str) {
  State { households: _ } = self  // A new table won't compile until it's listed here.
  @households.remove(id)
}
