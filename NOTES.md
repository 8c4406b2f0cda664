# Notes

## Open questions
None.

## Rules that must always hold
1. We never run out: what gets used up is added across the whole trip, and there's something clean
   to wear every day, given the laundry that's planned. What an activity uses up is packed for every
   time that it takes place, whatever templates the whole trip has. Only a rule per day that the
   trip has too is counted by the day instead.
2. We don't carry more of a reusable thing than is needed at one time, and never fewer. A
   person's line for a reusable thing is the most that any one rule asks of them on any one
   occasion, rounded up. There's always enough of a shared thing for everyone to have, at the same
   time, the most that any rule per person asks for them, whether it's the trip's or an activity's.
3. Every quantity is a whole number. What's in the bag and what's already there together make
   exactly what's needed, and a line's reasons add up to that.
4. Nothing that we own is counted twice, and we're only told that something is missing if it is.
5. Changing a trip never loses a check mark, and doing what the list says to add and remove leaves
   the bags exactly right. A list's `version` rises whenever a quantity or a bag differs, and a
   whole bag can only be checked off against the current one.
6. Only our household sees our lists. Grandparents and sitters can check things off, and only
   parents can change anything else.
7. While a join code is set, nobody gets an account without it. The code never appears in a reply, a
   log or the saved data.
8. The destinations never have more than we own, and nothing there is promised twice. Lists that are
   neither out of date nor finished never together count on more than is there, even if two parents
   save at once.
9. A trip uses things up only once, however often it's finished and reopened. Finishing takes off all
   that it needed of a used-up thing, as far as README.md's rules let it reach that many, and never
   anything of another kind. Reopening never brings back something that a trip finished since then
   went short of, unless that trip has been reopened or deleted, or was finished before shortages
   were recorded.
10. Reopening a trip never loses a check mark, and never changes what any saved list says to pack.
11. Nobody deletes an account without its password.

## Other rules
### Definitions
- An item has one kind. Toothpaste is marked used up, and gets a rule that isn't per person, such as
  `people / 40` a day.
- A field, an item or a template can't be removed (409) or changed (422) in a way that breaks a
  template. Saved trips stop no such change. Removing a person field removes its values. Removing a
  person or an item removes their things, at home and at every destination.
- If two parents save the same definition or trip, or two people check the same line, the later wins.

### Trips
- A trip is refused if a rule reads weather or a field that it doesn't have, divides by zero, or
  gives less than zero.
- A saved trip that would now be refused, as for a limit or a removed destination, is out of date, and
  has to be mended when it's next changed.
- An activity ends on the day it starts, and times are clock times with no zone.
- An activity's dates, a forecast and a wash have to be during the trip. PATCH merges `forecast` and
  `fields`, so use PUT to drop an entry from one.
- A parent types the weather in. The service calls nobody.
- A forecast day's `rain` or `snow` isn't shown if it was left out, and setting it to null leaves it out
  again. A day that was saved before it could follow the trip's `weather` has `false` there.

### Quantities
- A line is left out if none of it is needed.
- A reusable or shared thing that the trip's own templates ask for counts as needed for the whole
  trip, or all of that day if the rule is per day.
- Two different templates that each ask for a pair of washable socks a day give two a day. Someone who
  is in two overlapping activities gets the used-up and washable things of each.
- If an item has both rules that are per person and rules that aren't, what's for everyone comes on
  top: on a line of its own, or on the one line of a shared item, where an activity can still borrow
  from the trip.
- If two rules ask one person for the same amount of a reusable or shared thing at one time, just
  one of the reasons counts. Of one occasion's rules that aren't per person, the largest counts.
- A rule per day in an activity's template applies twice on a day with two such activities, unless the
  trip has that rule too.

### Packing
- The household's things go to people in the trip's order.
- `kept_at` leaves out a destination whose count is 0, but not one whose things are all held.
- A check mark is a count in one bag, and may be over the quantity. If a thing leaves the list or
  changes bags, it stays in its old bag with a quantity of 0 until someone sets its count to 0.
- A check mark shows who made it for as long as they're in the household.
- Checking off a whole bag leaves no check mark on a line whose quantity is 0.
- New words alone, such as a reason's, don't make a list out of date, or raise its `version`.
- A list is out of date if it would count on someone's own in place of the household's, or the
  reverse, even if `already_there` would be the same. That alone doesn't raise its `version`. A line
  that's all there does raise it if it comes, goes or changes bags, though `changes` is then empty.

### Holds
- A list that's out of date still holds what it counts on. So if several count on more than is there,
  the first to be refreshed gets what the others leave.
- If an item's kind is changed, a saved list's hold lasts whatever the dates if either its line or the
  item is now used up.
- If a removed destination's key is used again, the holds of the trips that went there apply to it.

### Finishing and reopening
- A trip can be finished and reopened on any date. A finished one still shows `already_there` and
  `to_do`, and counts toward the household's limits.
- Check marks make no difference to what finishing takes. If the destination has fewer than the list
  counts on, they go to its earlier lines, and if it has been removed, all come from home. A removed
  person's line is finished from the household's things.
- Things come back even if a parent has put the counts right by hand, their kind has changed, or the
  destination no longer lists them. If the destination has been removed, they come home. Nothing comes
  back of a removed item or to a removed person, unless the key is used again. If an item is now shared,
  what was someone's own becomes the household's.
- A trip is short of an item whoever went without, and even if there were more that were held or at
  another destination. It's only short of what was a used-up item on the day that it was finished, so not
  of a removed one. What wouldn't come back, such as a removed person's own, stops no reopening.
- `finished_since` comes before `too_many`. It also applies to a trip that was finished before shortages
  were recorded, if a later one went short.

### Members and accounts
- Helpers see all of the household's trips, each with its fields and its reasons, and who is in the
  household.
- An invitation works once, for a week, and ends if its maker leaves. To change a role, remove the
  member and invite them again.
- The last parent can't leave. If they delete their account, the household is deleted with it.
- The join code is checked before a sign-up's name or password is looked at. It counts as missing if the
  body can't be read, or if `join_code` isn't text. Wrong tries aren't limited.
- There's no password reset.

### Limits
- An account can be in 20 households. A household can have 50 members and invitations, 30 people,
  100 fields with 20 options each, 500 items, 20 destinations, 100 templates with 2,000 rules in all,
  and 2,000 trips with 100,000 reasons and 100,000 check marks in all. Its trips and their lists can
  take 100 MiB of memory. What's already over that, or over a trip's limit on check marks, is kept but
  can't grow.
- A trip can have 120 days, 500 sessions of activities, 50 bags, 50,000 applications of rules, 5,000
  reasons and 10,000 check marks. A quantity can be 100,000, a formula 200 characters, and a request
  64 KiB. A field's number has two decimal places, and is within a million of zero. A fraction whose
  numerator or denominator is over a billion is refused. So is a list that takes over about a second
  to work out (422 `over_cpu`), which the longest formulas can do within those limits.
