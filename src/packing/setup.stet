// All that a household has defined. It's checked as a whole after each edit, so one definition
// can't be changed in a way that breaks another.
import json { Json }
import ./destinations { Destination, Destinations, kept_away, kept_in }
import ./fields { Fields, FieldValues }
import ./items { Count, Item, max_count, Stock }
import ./names { FieldName, Key, Name }
import ./problem { Problem }
import ./templates { Template, Vocabulary }

pub const max_people = 30

pub data Person is Json { name: Name, fields: FieldValues = Map() }

pub data Setup is Json {
  person_fields: Fields = Map(),
  trip_fields: Fields = Map(),
  people: Map<Key, Person> = Map(),
  items: Map<Key, Item> = Map(),
  templates: Map<Key, Template> = Map(),
  destinations: Destinations = Map(),
}

// If an item has been deleted, the family has none.
pub spec fn owned(setup: Setup, stock: Stock) -> Int {
  item = setup.items.get(stock.item) else return 0
  match stock.person {
    some(person) => item.owned_by.get(person) else 0
    none => item.owned
  }
}

pub spec fn at_home(setup: Setup, stock: Stock) -> Int {
  max(owned(setup, stock) - kept_away(setup.destinations, stock), 0)
}

pub spec fn kept_at(setup: Setup, destination: Key?, stock: Stock) -> Int {
  key = destination else return 0
  found = setup.destinations.get(key) else return 0
  kept_in(found.things, stock)
}

pub spec fn owns_all_that_is_kept(setup: Setup) -> Bool {
  every stock: Stock { kept_away(setup.destinations, stock) <= owned(setup, stock) }
}

// Who has that owner's things today. A removed item or person has taken them along, and a shared
// item is the household's.
pub spec fn heir(setup: Setup, stock: Stock) -> Stock? {
  item = try setup.items.get(stock.item)
  person = stock.person else return stock
  if not setup.people.has(person) { return none }
  if item.kind == :shared { Stock { item: stock.item, person: none } } else { stock }
}

pub spec fn has_only_real_owners(setup: Setup) -> Bool {
  every stock: Stock { owned(setup, stock) == 0 or heir(setup, stock) == stock }
}

pub fn Setup.check(self) {
  claim if succeeds { owns_all_that_is_kept(self) and has_only_real_owners(self) }

  check_limit(@person_fields.size + @trip_fields.size, 100, "fields")
  check_limit(@people.size, max_people, "people")
  check_limit(@items.size, 500, "items")
  check_limit(@templates.size, 100, "templates")
  check_limit(@templates.map((_, template) => template.rules.size).sum(), 2000, "rules")
  check_limit(@destinations.size, 20, "destinations")

  for name, field in @person_fields {
    field.check() catch e { fail e.at("person field `{name}`") }
  }

  for name, field in @trip_fields {
    field.check() catch e { fail e.at("trip field `{name}`") }
  }

  for key, person in @people {
    fields.check_values(person.fields, @person_fields) catch e { fail e.at("person `{key}`") }
  }

  for key, item in @items {
    invariant every other, it in @items { _rest.has(other) or may_be_owned(self, it) }

    @check_item(item) catch e { fail e.at("item `{key}`") }
  }

  vocabulary = Vocabulary(@person_fields, @trip_fields)
  for key, template in @templates {
    @check_template(template, vocabulary) catch e { fail e.at("template `{key}`") }
  }

  for key, destination in @destinations {
    @check_destination(destination) catch e { fail e.at("destination `{key}`") }
  }

  @check_totals()
}

fn Setup.count_owned(self, stock: Stock) -> Int {
  @items.get(stock.item)?.count_for(stock.person) else 0
}

// A count that reaches 0 stays listed.
pub fn Setup.own_fewer(edit self, stock: Stock, count: Int) {
  claim identical(@destinations, old @destinations)
  claim every other: Stock {
    owned(self, other) == owned(old self, other) - if other == stock { count } else { 0 }
  }

  claim every other: Stock { heir(self, other) == heir(old self, other) }

  // The item or the person may have been removed, and then has none to take.
  if count == 0 { return }

  edit item = @items.get(stock.item) else panic("only what's owned is used up")
  left = item.count_for(stock.person) - count
  if stock.person is some(person) { item.owned_by[person] = left } else { item.owned = left }
}

// Fails if that would be more than a count can be.
pub fn Setup.own_more(edit self, stock: Stock, count: Count) {
  claim succeeds == (owned(old self, stock) + count <= max_count)
  claim identical(@destinations, old @destinations)
  claim every other: Stock {
    owned(self, other)
      == owned(old self, other) + if succeeds and other == stock { count } else { 0 }
  }

  edit item = @items.get(stock.item) else panic("nothing comes back of a removed item")
  total = Count.of(item.count_for(stock.person) + count) else fail Problem {
    message: "{count} more of {describe(stock)} would come to over {max_count}",
  }

  if stock.person is some(person) { item.owned_by[person] = total } else { item.owned = total }
}

// `away` is the destinations' totals, which a caller works out once for all of its lines.
pub fn Setup.count_at_home(self, stock: Stock, away: Map<Stock, Size>) -> Size {
  proved require (away.get(stock) else 0) == kept_away(@destinations, stock)
  claim result == at_home(self, stock)

  Size.of(@count_owned(stock) - (away.get(stock) else 0))
    else panic("the destinations never have more than the household owns")
}

// Fails if the destinations together have more of something than its owner does.
pub fn Setup.check_totals(self) {
  claim succeeds == owns_all_that_is_kept(self)

  for stock, away in destinations.totals(@destinations) {
    in_all = @count_owned(stock)
    if away > in_all {
      fail Problem {
        message: "the destinations would have {away} of {describe(stock)}, out of {in_all} in all",
      }
    }
  }
}

fn Setup.check_destination(self, destination: Destination) {
  var listed = Set<Stock>()
  for kept in destination.things {
    _ = find(@items, kept.item, "item")
    if kept.person is some(person) { _ = find(@people, person, "person") }

    stock = kept.stock()
    if listed.has(stock) { fail Problem { message: "it lists {describe(stock)} twice" } }
    listed.add(stock)
  }
}

fn describe(stock: Stock) -> Text {
  person = stock.person else return "the household's `{stock.item}`"
  "`{person}`'s `{stock.item}`"
}

spec fn may_be_owned(setup: Setup, item: Item) -> Bool {
  every person, _ in item.owned_by { item.kind != :shared and setup.people.has(person) }
}

fn Setup.check_item(self, item: Item) {
  claim if succeeds { may_be_owned(self, item) }

  if item.kind == :shared and not item.owned_by.is_empty() {
    fail Problem { message: "a shared item is the household's, so count it in `owned`" }
  }

  for owner, _ in item.owned_by { _ = find(@people, owner, "person") }
}

fn Setup.check_template(self, template: Template, vocabulary: Vocabulary) {
  // A parent would expect the condition to cover what's included, and it doesn't.
  if template.when is not none and not template.includes.is_empty() {
    fail Problem { message: "it can't have both `when` and `includes`" }
  }

  for included in template.includes { _ = find(@templates, included, "template") }
  for at, rule in template.rules {
    {
      _ = find(@items, rule.item, "item")
      template.check_formulas(rule, vocabulary)
    } catch e {
      fail e.at("rule {at + 1}")
    }
  }
}

// Returns these templates and all that they include, directly or not.
pub fn Setup.with_includes(self, chosen: Set<Key>) -> Set<Key> {
  var found = chosen.keys(), seen = copy chosen, at = 0
  while at < found.size {
    for included in find(@templates, found[at], "template").includes {
      if not seen.has(included) {
        seen.add(included)
        found.push(included)
      }
    }

    at += 1
  }

  seen
}

// `noun` says what the entries are, for the message if there's none.
pub fn find<V>(entries: Map<Key, V>, key: Key, noun: Str) -> read V {
  from entries

  entries.get(key) else fail Problem { message: "there's no {noun} `{key}`" }
}

fn check_limit(count: Int, limit: Int, things: Str) {
  if count > limit {
    fail Problem { message: "a household can have at most {limit} {things}" }
  }
}

// Removes an entry and keeps the others in order. Returns false if there was none.
pub fn remove<K: Key + Copy, V>(edit entries: Map<K, V>, key: K) -> Bool {
  was_there = entries.has(key)
  entries.retain((other, _) => other != key)
  was_there
}

// Everyone's value for the field goes with it.
pub fn Setup.remove_person_field(edit self, name: FieldName) -> Bool {
  for _, edit person in @people { _ = remove(edit person.fields, name) }
  remove(edit @person_fields, name)
}

// Their own things go with them.
pub fn Setup.remove_person(edit self, key: Key) -> Bool {
  for _, edit item in @items { _ = remove(edit item.owned_by, key) }
  for _, edit destination in @destinations { destination.things.retain(it => it.person != key) }
  remove(edit @people, key)
}

// Those that are kept at a destination go too.
pub fn Setup.remove_item(edit self, key: Key) -> Bool {
  for _, edit destination in @destinations { destination.things.retain(it => it.item != key) }
  remove(edit @items, key)
}
