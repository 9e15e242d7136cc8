# Out of Office Cover

An HTTP service on Postgres that routes purchase requests past absent approvers. It follows stand-ins for absent stand-ins to someone present, carries the tightest spending limit along the way, and reroutes waiting requests when plans change. What an approver and their stand-ins can't take may climb to that approver's own. Office managers get an exception queue, and a calendar of the days when a chain loops or runs out. Approvers see their own part of that calendar. NOTES.md has the rules, and the choices made where SPEC.md is silent.

## Running it
`stet build` writes the server to tmp/main. It needs Postgres 14 or later, and creates its own tables. Several copies can share one database. Stop any copies of an older build before you start this one, since they can't keep the rules that it adds. They won't start again on the upgraded database.

| Setting | |
|-|-|
| `DATABASE_URL` | The database. To try it without one, run `kit/bin/with-database tmp/main` |
| `ADMIN_TOKEN` | At least 16 bytes. It signs in employee 1, the first manager, and nothing else can hand out tokens |
| `TZ` | The office's time zone, such as Europe/Berlin. Give every copy the same one |
| `HOST`, `PORT`, `HOSTS` | Where it listens (127.0.0.1:8080), and the names that it answers to |

Whoever has `ADMIN_TOKEN` can act in anyone's name, since they can make a token for anyone. It's a setting, so if you change it, don't go back to an old value, which would work again. Changing it ends no other token. So after a leak, replace every token too, including employee 1's.

Older builds let managers make tokens, and let a token work again when its owner came back. A current employee keeps such a token through the upgrade, so replace any that may be in the wrong hands.

With the server running on an empty database, this has Ann go away. Eve's small request reaches Bo, who stands in for her, and a larger one climbs to Dee:

```sh
call() { curl -s "127.0.0.1:${PORT:-8080}$2" -H "Authorization: Bearer $1" ${3:+--json "$3"}; echo; }
token() { call "$ADMIN_TOKEN" "/employees/$1/token" '{}' | cut -d '"' -f 4; }

call "$ADMIN_TOKEN" /kinds '{"name": "travel"}'
call "$ADMIN_TOKEN" /employees '{"name": "Dee", "role": "employee", "spending_limit": 25000}'
call "$ADMIN_TOKEN" /employees '{"name": "Ann", "role": "employee", "spending_limit": 5000, "approver_id": 2, "escalates": true}'
call "$ADMIN_TOKEN" /employees '{"name": "Bo", "role": "employee", "spending_limit": 2000}'
call "$ADMIN_TOKEN" /employees '{"name": "Eve", "role": "employee", "spending_limit": 0, "approver_id": 3}'
DEE=$(token 2) ANN=$(token 3) BO=$(token 4) EVE=$(token 5)

DAYS="\"first_day\": \"$(date +%F)\", \"last_day\": \"$(date +%F)\""
call "$ANN" /absences "{$DAYS}"
call "$ANN" /stand-ins "{$DAYS, \"stand_in_id\": 4, \"spending_limit\": 500}"
call "$EVE" /requests '{"kind_id": 1, "amount": 120.50, "description": "Train to Leeds"}'
call "$BO" /requests/1/decision '{"decision": "approve"}'

call "$EVE" /requests '{"kind_id": 1, "amount": 800, "description": "Flight to Oslo"}'  # chain [2], passed_over [3]
call "$DEE" /requests/2/decision '{"decision": "approve"}'

call "$DEE" /absences "{$DAYS}"
call "$ADMIN_TOKEN" /calendar  # With Dee away too, Eve's requests of 500.01 or more have nowhere to go.
call "$ANN" /me/calendar       # Ann sees that gap too, but not the one for her own requests.
```

## Routes
Each takes a bearer token. A `?` marks a field that may be left out.

| Route | Who | Body or query |
|-|-|-|
| `GET /me`, `GET /employees`, `GET /kinds` | Everyone | |
| `POST /employees`, `PATCH /employees/:id` | Managers | `name`, `role` (employee or manager), `spending_limit`, `approver_id?`, `escalates?`, `has_left?`. A patch takes any of them. Leaving ends their token for good |
| `POST /employees/:id/token` | `ADMIN_TOKEN` only | Returns a new token, and ends the last. It never ends `ADMIN_TOKEN`. For someone who has left, it's 409 `has_left` |
| `POST /kinds` | Managers | `name` |
| `POST /absences` | Everyone | `first_day`, `last_day`. A manager may add `employee_id` |
| `PUT /absences/:id` | Its employee, managers | `first_day`, `last_day` |
| `POST /stand-ins` | Everyone | `stand_in_id`, `first_day`, `last_day`, `spending_limit`, `kind_id?` (else every kind). A manager may add `employee_id` |
| `DELETE /absences/:id`, `DELETE /stand-ins/:id` | Its employee, managers | |
| `GET /absences`, `GET /stand-ins` | Everyone | `employee_id?`. Lists your own that aren't over, and where you're named. Managers see all |
| `POST /requests` | Everyone | `kind_id`, `amount`, `description` |
| `GET /requests`, `GET /requests/:id` | Its author, its chain, those it passed over, managers | `status?`, `author_id?` |
| `GET /inbox` | Everyone | The requests that are waiting with you |
| `POST /requests/:id/decision` | Its holder, or its author to withdraw | `decision` (approve, reject or withdraw), `note?`. A manager may reject an exception |
| `GET /exceptions` | Managers | The exception queue |
| `POST /requests/:id/assign` | Managers | `approver_id`, for an exception. Its line then starts from them |
| `GET /calendar` | Managers | `from?` (today), `days?` (90, at most 366), `amount?` (ignores larger requests) |
| `GET /me/calendar` | Everyone | The same. It shows your own part of that calendar |

A `name` or a `description` that's all white space, as Unicode defines it, gets 400 naming that field. Any other text is kept exactly as given.

Lists come as `items` and `next`, which you pass back as `after`. A write that's repeated with the same `idempotency-key` header is done once, except for a new token. `GET /healthz` needs no token.

A stand-in's limit for one kind binds. If Ann names Bo for travel up to 100 and for everything up to 1,000, she passes him no travel over 100 on the days of the travel entry.

A request's *line* begins with its approver, and goes on to the approver of each person who `escalates`, even one who has left. It ends just before the request's author, or anyone who is already on it. The request goes to the first person on the line from whom a chain can carry it that day, so an approver's stand-ins come before the next person up. Only that chain's own limits count. It moves up and back down as plans and days change.

A request's `place` has its `status` (waiting, exception, approved, rejected or withdrawn), its `holder_id`, the `chain` of people from someone on its line onward, the `chain_limit`, and `passed_over`, the people on the line before the chain's first. An exception has a `reason`: no_approver, no_stand_in, over_limit, reaches_author or loops. Its chain starts from the first person on the line who works here and whose own limit covers it, or else from the approver.

The calendar lists only days with trouble. Each of a day's `gaps` says which authors and kinds would be stuck even after climbing, from what amount, and why. Its `approver_id` is the authors' own approver, who may be present. `request_ids` are the open requests that would be stuck for lack of cover, if they're still open then. `without_approver` lists those whose requests are stuck on every day, because nobody on their line still works here with a limit above 0.

`GET /me/calendar` is that calendar, cut down to your *people*: the current employees who would have you on the line of a new request, however far down they are. `author_ids` and `without_approver` keep only them, and a gap's other fields are as a manager sees them. `request_ids` keeps the requests whose line you're on, which for an assigned one starts from its assigned approver. It leaves out any that you may not see, so one from further down isn't listed until it has reached you, unless you're a manager. Gaps and days with nothing left are left out, and the rest keep their order.

Either calendar gets 400 `too_large` if its reply would be over **250 MB** (250,000,000 bytes). Ask for fewer days. A calendar is never cut short to fit.

## What's proved, and what isn't
### Proved
**Routing,** for any plans, day and request:
- A request gets either one holder or the exception queue, and the queue only if no chain from anyone on its line could take it.
- It climbs no further than it must. A waiting request's `passed_over` lists just the people on its line before its chain, and no chain from any of them could take it.
- It never climbs past someone who doesn't escalate, or to or past its author.
- An exception's chain starts from the first person on the line who works here and has the limit, and passes over just those below them. If there's no such person, it passes over nobody.
- The holder is present, and each person before them is away and named the next for that day, kind and amount. The author is nowhere on that chain.
- The amount is within the chain's limit, and no limit along the chain is smaller than that one.
- On a day when someone has given a stand-in limits for one kind, nothing of that kind passes straight from them to that stand-in unless it's within one of those limits. Their every-kind entries for that stand-in don't count, but a larger request may still get there through someone else.

**Rerouting:**
- No route or job, even one that's added later, changes absences, stand-ins or employees without rerouting. Adding an employee and replacing a token are let off, since neither can move a request.
- Rerouting leaves each request that it reads with a holder whom the rules above allow today, or in the queue if there's none. That it reads every open request, and keeps an exception's reason and chain up to date, is only tested.
- A new request is routed by today's plans, and a request is routed again before a decision and after an assignment.

**Decisions:**
- Only the holder approves. Only the holder rejects, or a manager if it's an exception. Only the author withdraws. The rule for decisions always allows those, and allows nothing on a closed request.
- What's saved is that request, closed in the caller's name, with the chain, limit, amount and `passed_over` that it had.

**Both calendars,** whenever they're answered, for the days and up to the `amount` that you ask for. A request *lacks cover* if someone on its line works here and has the limit for it, but no chain from that line can take it. One that's over every limit on its line is stuck too, but has no gap of its own and isn't listed.
- The managers' calendar misses nothing. Every request that could be made and would lack cover falls in one of that day's gaps, and every open one that would is listed.
- Your own misses none of your people's gaps. Of the open requests that you may see, it lists each that has you on its line and would lack cover.
- Your own names only your people, as a gap's authors or in `without_approver`, and lists only requests whose line you're on.
- Neither raises a false alarm. A gap's authors and kinds do lack cover at its `from_amount`, and so does each listed request. Each day that's shown has a gap or a request.

The rest is only tested: that only a calendar over the size limit is refused, a gap's reason and chain, who belongs in `without_approver`, that your gaps match the managers' field for field and in order, and that your calendar keeps from you the requests that you may not see.

**Tokens:** a token that the server handed out, even employee 1's, never passes the check for `ADMIN_TOKEN`. That the token route makes that check, and that `ADMIN_TOKEN` itself is recognized rightly, are only tested.

**Where the proofs stop.** They don't cover which rows a statement reads or writes, who signed in, or what the reply's JSON says. So it's only tested that the rules are given the right plans, days, approver and caller, and a stored request's own author, kind and amount. Nor do they promise an answer. That calls fit in their time and memory is only tested, in the offices under Size.

### Checked by the database, at each commit
- An open request is in exactly one place, and its amount is within its stored limit.
- Its holder is the end of its chain, still works here, has at least the chain's limit, and isn't away on the day that it was last routed for. So a change of plans that left it with the wrong person for one of those reasons is refused too. Its author isn't on that chain.
- Only its holder approves it, and the whole chain is then checked against the plans: who is away, who named whom, and every limit. It has to start on the request's line, with `passed_over` leading up to it through people who escalate, none of them its author. A step that has entries for the request's kind has to be within one of those.
- A request begins open, keeps its amount, chain, limit and `passed_over` as it's closed, never changes after that, and is never deleted.
- Someone who has left has no token stored, so there's none for their return to bring back.

The database doesn't check that an exception has no chain, that a request climbed no further than it had to, or that the day a request was routed for is today.

### Only tested
- **Against a plain model,** after each of 1,280 random steps, half of them in offices where people escalate: loading the plans and saving the places, who sees a request, which of one person's chains is chosen, that its limit is no lower than it need be, an exception's or a gap's reason, the inboxes, the queue, assigning, `without_approver`, and that each person's calendar is exactly their part of the managers'.
- **Time:** that rerouting runs at midnight and at startup, in the office's time zone, and again after a clock that's behind has placed a request.
- **Who may see and do what.** Each route is tried as each kind of caller, and a colleague's replies are compared in two offices that differ in one request. Each write but the admin's own is also made to wait behind its caller's dismissal or new token, and a manager's behind their demotion. Ids count up, so a colleague can tell how many requests there have been.
- **Tokens.** Only `ADMIN_TOKEN` is given one, and one that was replaced or whose owner left stays ended, even if it was made while they were being dismissed.
- **Upgrading:** open requests follow a limit for one kind as the server starts, closed ones stay as they are, and those who had left lose their tokens. Nobody escalates until a manager says so.
- **Blank text.** Each of Unicode's white spaces is refused in each name and description, and blank ones that are already stored keep working.
- **Races.** Approvals and new requests race changes of plans and limits in about 900 simulated runs. An approval up the line also races the changes that bring it back down. On two real copies, an approval races eleven kinds of change, in both orders and freely.
- **Size.** test/everyone_away.py has 2,000 people go away with 10,000 requests open, and tries midnight, a restart, both calendars, a new request, each decision and changes of plans. test/many_limits.py times the calendar where 400 chains each have another limit, and where 200 entries override 200 others. test/long_lines.py has 10,000 requests climb a line of 20. test/long_loop.py has 20,000 requests on a loop of 2,000 people. test/shutdown.py asks for calendars of up to 90 MB, and one that's refused. test/year_of_holidays.py and test/crowded_day.py give 2,000 people 400 entries each. The scripts in slow/ go further, and try every route in such offices, but the gate doesn't run them. The scripts need `psql`.

## Limits
**A call that runs out of time is refused.** A calendar has 10 minutes, and any other call has 30 s, which includes its wait behind other writes or midnight's rerouting. A write then gets 503, and a read gets 504. A server that's too busy also answers 503.

**Rerouting is slow in a very large office.** Each change of plans searches again for every open request, while other writes wait. One that passes 30 s gets 503 and changes nothing, even if it's a dismissal. To shut someone out when their dismissal gets 503, replace their token, which reroutes nothing. After midnight, lists show yesterday's holders for that long too, on top of some ten seconds before it begins.

At 2,000 employees and 10,000 open requests, a change of plans took about 50 ms, and a year's calendar about 10 s. With everyone away and no limit low enough to cut a search short, a change of plans took up to 4 s, or 9 s if it moved every request, and other writes wait for it. The calendar took up to 5 s for each such day. That's with three stand-ins each. With 500 people all away, 100 entries each and 10,000 requests open, a change of plans took 5 s, or 14 s if half of the entries overrode the other half.

**Long loops and full quotas are slow too.** These offices have 2,000 people, who are all away.

| Office | Times |
|-|-|
| One loop through everyone, with 20,000 requests on it | A change of plans takes 10 s if it moves few requests. One that moves them all, such as a return or a dismissal of someone on the loop, gets 503. Midnight's rerouting takes about 4 minutes as the loop begins |
| Long loops for each of 20 kinds | Each day of the calendar takes 5 s and 90 MB, so two days fit in a reply. With 500 people, 14 days take 5 s and 75 MB |
| 400 entries each in force, and 100 requests | A new request or a decision takes 2 s, a change of plans 3 s, and that day's calendar 30 s |

**Give a large office's server a few GB of memory.** A calendar takes about four times its reply's size while it's made, and several may be made at once. A call is stopped at 4 GiB for a calendar, or 1 GiB for a write that routes requests, and then gets 507 or 500. None of the offices here comes near that.

**Long lines cost time in proportion to their length.** Each search walks the request's line, and each request stores everyone whom it passed over. The searches up one line share their work, so in that office with everyone away and escalating, four or five to a line, the times were at most a quarter longer. These are for 2,000 employees, 20 kinds and 10,000 open requests that all climb to the top of one line, from halfway up on average. `LINE=200 test/long_lines.py` gives a row.

| People on the line | A change of plans | One that moves every request | A year's calendar | Each day with the top person away |
|-|-|-|-|-|
| 20 | 0.1 s | 6 s | 2 s | 0.1 s |
| 200 | 0.2 s | 6 s | 15 s | 0.4 s |
| 2,000 | 1.6 s | 18 to 28 s | 3 min | 11 s |

The last row is close to the 30 s that a change may take, and two months of such days would pass the calendar's 10 minutes. Nothing limits a line's length.

**Your own calendar costs about your share of the managers'.** It searches only the teams that have some of your people. At the bottom of a line of 200, 90 days took 0.04 s, and the managers' took 3.3 s. At the top, where the whole office is yours, it does the same search as the managers', and takes about as long. Checking which requests you may see then adds some 10 to 40 ms.

**There's no rate limit.** Nothing limits an employee's rate of calls, even for their calendar, or their closed requests. Writes that are waiting their turn can take all of a copy's database connections, so that reads wait too.
