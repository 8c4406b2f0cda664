// The things that a family packs, and how many of each it owns.
import json { Json }
import ./names { Key, Name }
import ./quantity { Kind }

pub const max_count = 100_000

pub type Count = Int where 0 <= it <= max_count

// `owned` counts those that anyone can use, and `owned_by` those that are one person's, such as
// boots in their size. A bag can take a whole `category`.
pub data Item is Json {
  name: Name,
  kind: Kind,
  category: Key? = none,
  owned: Count = 0,
  owned_by: Map<Key, Count> = Map(),
}

// An item, and whose it is. The household's have no `person`.
pub data Stock { item: Key, person: Key? }

pub fn Item.count_for(self, person: Key?) -> Count {
  if person is some(key) { @owned_by.get(key) else 0 } else { @owned }
}
