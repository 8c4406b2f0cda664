# Reviews

## 2027-01-08, of cdcac25
I read the code and ran the built server. I found one bug, and no panic or lost check mark.

### Bug: putting a wrongly finished week right brings back diapers that were used
This is the ticket's own mistake, if the parent finishes the right week before reopening the wrong one.

    PUT  H/people/elsa          {"name": "Elsa"}
    PUT  H/items/diapers        {"name": "Diapers", "kind": "used_up", "owned": 12}
    PUT  H/templates/preschool  {"name": "Preschool", "rules": [
                                  {"item": "diapers", "quantity": 2, "per": ["person", "day"]}]}
    POST H/trips                {"name": "Preschool", "start": "2027-03-01", "end": "2027-03-05",
                                 "people": ["elsa"], "templates": ["preschool"]}    THIS week
    POST H/trips                the same, from 2027-03-08 to 2027-03-12             NEXT week
    POST THIS/bags/elsa/done    {"version": 1}      10 diapers are packed, and get used
    POST NEXT/finish                                the mistake
    POST THIS/finish
    POST NEXT/reopen

**The right answer:** the family owns 2 diapers, and next week has 8 `missing`. One week took place,
and it used 10 of the 12. The program says just that if the last two requests are swapped.

**What it did:** `owned` went from 12 to 2, to 0, and then to **10**. Next week's list has
`from_household` 10 and nothing `missing`, and isn't out of date. A refresh and a restart change
nothing. So the parent isn't told to buy any, and runs out after one day (rule 1). Each request does
what README.md says of it, but together they count 8 diapers that don't exist, with no warning.

It can also leave the right total with the wrong owner. If Elsa and the household own 10 each, the same
requests leave Elsa 10 and the household 0, though this week's list was packed from Elsa's.

### For the owner to decide
README.md or NOTES.md names each of these. I tried them, and each could hurt. The diapers and weeks are
those above.
1. **Reopening adds to a count that was already put right.** Own 30, finish a week, set `owned` back to
   30, and reopen. It's now 40, and the reply doesn't say that anything was given back. This is the open
   question in NOTES.md.
2. **Two lists count on the same diapers at home.** With 12 owned, both weeks take 10, and neither has
   any missing until the other is finished.
3. **Correcting an item's kind doesn't reach a saved list.** Change 10 things from `used_up` to
   `washable`. The week that needs 10 isn't out of date, and finishing it leaves the family with 0. The
   other way round, finishing takes nothing off.
4. **Finishing misses what has been moved.** With 12 at home, pack 10, record them as kept at preschool,
   and finish without a refresh. The family still owns 10, all at preschool, and the 2 at home are gone.
   If a list counts on 10 at a destination that's then removed, finishing takes none off.
5. **An activity can borrow a child's life vest.** The trip asks for a shared vest for Nils, and Elsa's
   canoeing asks for one by a rule that isn't per person. The list has 1.
6. **One mild day leaves the winter coat at home.** A rule for the whole trip with `weather.high < 5`
   gives no coat for six days with a high of 0 and one with a high of 6, since it reads the extremes.
7. **Reopening gives to whatever has the key now.** Finish a week, remove `diapers`, and use the key for
   3 washable things. Reopening makes them 13.

The last closing note named two more, which take far more data than a family has. Both happen:
- If a list takes 4 s to work out and an item is saved meanwhile, reopening gets 422 `over_cpu`. Sending
  it again works.
- Reopening can relist so much at a destination (1,600 things) that sending it back by PUT gets 413.

### What else I tried
These all gave the right answer:
- The ticket's seven cases, and data from the build before it, whose finished trip gets 409.
- A stranger, a helper, another household's cursor, a repeated reopening, wrong join codes, and the last
  parent leaving or deleting their account.
- Two parents finishing, reopening and refreshing one trip 600 times at once, and four kills during more
  of that. The counts came back exactly.
- About 40 odd quantities and formulas, options that look like numbers, the years 0 and 9999, a leap day,
  repeated and misspelled members, and PATCH of weather, forecasts and laundry.
- Finishing and reopening the wordiest list of 5,000 lines, with 10,000 check marks and 20 destinations,
  in a full household and after a restart. Each took under a second.

## 2027-01-08, of 6634c3c
I read the code and ran the built server, looking where the review above didn't. I found no new bug.
The code hasn't changed since that review, so its bug and its seven questions still stand.

### For the owner to decide
Each of these looks deliberate, and each could hurt. I saw them all. README.md and NOTES.md don't
mention the first two, and do allow the rest.
1. **A wrong password deletes the account.** Log in, and send DELETE /me with `{"password": "wrong
   password"}`, or with no body. It gets 204, and if that was the only parent, the household and its
   trips are gone. The password isn't looked at for ten minutes after logging in, though README.md
   lists it as the route's body.
2. **Leaving out `rain` means that it's dry.** With a rule `"when": "weather.rain"`, a trip with no
   weather is refused, but one with just a `low` and a `high` gets no rain gear. If a day trip's
   `weather` has `"rain": true`, adding a `forecast` with just that day's temperatures takes the rain
   gear off its list.
3. **One weekend uses up the whole tube of toothpaste.** Own 1, with the rule that NOTES.md suggests,
   `people / 40` a day. Two people for two days need a tenth of it. Finishing leaves the family with 0,
   and the next list says that it's missing.
4. **Renaming an item can undo its counts,** since PUT replaces all of it. Sending just a `name` and a
   `kind` turned 30 of the household's and 5 of Elsa's into none, with 204. Sending back a copy that was
   read before a week was finished raised `owned` from 20 to 30 again.
5. **A week in June takes the diapers from a week in March.** With 12 at preschool and 10 needed each
   week, save June's first. March's list counts on 2, and says that 8 are missing, with `kept_at` `[]`.
   Nothing in it shows that 10 more are there, or which trip holds them.
6. **A check mark outlasts what it was for.** Check off a week's 10 diapers, and PATCH its dates to the
   next week. They're still packed, with nothing to do, and none have been used up. Or check off `boots`,
   change their name from "Rain boots" to "Winter boots", and refresh. The winter boots show as packed.
7. **Adding a template can lower a quantity.** Two hikes on one day each have a template with a snack
   per person and day, which gives 2. Giving the trip that template too gives 1.
8. **Planning to wash can mean packing more.** Pyjamas at `1/7` a day come to 1 for a week. With a wash
   every day and `drying_days` 2, they come to 3.
9. **The join code can be guessed at full speed.** 5,000 wrong ones took under 2 s, and none was held off.

### What else I tried
These all gave the right answer:
- 4,000 drawn trips over New Year, against a model of my own in Python. They had nested formulas,
  templates that include each other, overlapping activities, forecasts, laundry and a destination.
  Every quantity, supply and sum of reasons agreed, as did the refusals, apart from one for too fine a
  fraction, which NOTES.md allows. Each saved trip could be sent back by PUT, and gave the same list.
- Data from three older builds (2e117ac, 58401de and a3a2cae). Lists, check marks, sessions and
  invitations were kept, and the trips could be finished and reopened. The older builds then refused
  to open it.
- Data files that were missing, cut short or had a bit changed, a second server on the same data, data
  behind a link, and a file that couldn't grow (507). Each gave the same list or a refusal, except that a
  journal cut in half after a kill opened without its later check marks, and logged the cut.
- Eight people accepting one invitation at once, two parents removing each other or deleting their
  accounts at once, a deleted account's name being used again, and logging out before a restart.
- One `idempotency-key` sent eight times at once, after a kill, and by a stranger.
- Paging through 2,000 trips while deleting them, and the order of a trip's people after a restart.
- Swedish letters, emoji and control characters in names, deeply nested JSON and formulas, odd times of
  day and paths, and a join code with Swedish letters, which stayed out of the log and the data.
- Eight reads at once of a list with the slowest formulas. They took up to 8 s, and held up no write.
