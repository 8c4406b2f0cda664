// Decides which bag each thing goes in.
import ./names { Key }

// It takes the things of these `people`, that are among these `items` or `categories`. Leaving out
// `people`, or both of the others, means any.
pub data Bag {
  name: Key,
  people: Set<Key> = Set(),
  items: Set<Key> = Set(),
  categories: Set<Key> = Set(),
}

pub type Bags = List<Bag> where it.size <= 50, "can have at most 50 bags"

fn Bag.takes(self, item: Key, category: Key?, person: Key?) -> Bool {
  takes_person = @people.is_empty() or (person is some(key) and @people.has(key))
  takes_anything = @items.is_empty() and @categories.is_empty()
  takes_category = category is some(key) and @categories.has(key)
  takes_person and (takes_anything or takes_category or @items.has(item))
}

// A thing goes in the first bag that takes it. If none does, it goes in one that's named after its
// person, or in "family".
pub fn choose(bags: [Bag], item: Key, category: Key?, person: Key?) -> Key {
  if bags.first_where(bag => bag.takes(item, category, person)) is some(bag) { return bag.name }

  person else "family"
}
