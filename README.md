# Out of Office Cover

Purchase requests stall when the approver is away and so is the person covering for them. This HTTP service keeps them moving. Employees enter their absences and name stand-ins, and the service sends each request to someone who is present and may approve that much. It moves waiting requests when plans change, and shows the days to come on which a request would have nowhere to go. It keeps its data in Postgres.

These words are used throughout:
- A request's *author* is the employee who made it. Their *approver* is the person whom a manager has set to approve their requests.
- A stand-in *entry* says who covers for someone who is away, on which days, for which kind of request and up to what amount.
- A *chain* leads from an approver who is away to their stand-in, then to that person's stand-in if they're away too, and so on. An approver who is present is a chain of one.
- The *holder* is the person at the end of the chain, who is present and decides the request.
- An approver who *escalates* lets what they and their stand-ins can't take *climb* to their own approver. The approvers whom a request can climb through are its *line*.
- An *exception* is a request that nobody can take. It waits in a queue for the managers.
- A *gap* is a set of requests that would be exceptions on some day, because of who is away.

## Trying it
From the project's folder, this builds the server and starts it on a new, empty database. Postgres 14 or later has to be installed.

```sh
stet build
export ADMIN_TOKEN=a-token-just-for-trying-it
DATA=$(mktemp -d) kit/bin/with-database tmp/main &
```

Once it prints `ready`, run the next lines in the same shell. They have Ann go away. Eve's small request reaches Bo, who stands in for Ann, and a larger one climbs to Dee.

```sh
call() { curl -s "127.0.0.1:${PORT:-8080}$2" -H "Authorization: Bearer $1" ${3:+--json "$3"}; echo; }
token() { call "$ADMIN_TOKEN" "/employees/$1/token" '{}' | cut -d '"' -f 4; }

call "$ADMIN_TOKEN" /kinds '{"name": "travel"}'
call "$ADMIN_TOKEN" /employees '{"name": "Dee", "role": "employee", "spending_limit": 25000}'
call "$ADMIN_TOKEN" /employees '{"name": "Ann", "role": "employee", "spending_limit": 5000, "approver_id": 2, "escalates": true}'
call "$ADMIN_TOKEN" /employees '{"name": "Bo", "role": "employee", "spending_limit": 2000}'
call "$ADMIN_TOKEN" /employees '{"name": "Eve", "role": "employee", "spending_limit": 0, "approver_id": 3}'
DEE=$(token 2) ANN=$(token 3) BO=$(token 4) EVE=$(token 5)

DAYS="\"first_day\": \"$(date +%F)\", \"last_day\": \"$(date +%F)\""
call "$ANN" /absences "{$DAYS}"
call "$ANN" /stand-ins "{$DAYS, \"stand_in_id\": 4, \"spending_limit\": 500}"
call "$EVE" /requests '{"kind_id": 1, "amount": 120.50, "description": "Train to Leeds"}'
call "$BO" /requests/1/decision '{"decision": "approve"}'

call "$EVE" /requests '{"kind_id": 1, "amount": 800, "description": "Flight to Oslo"}'  # chain [2], passed_over [3]
call "$DEE" /requests/2/decision '{"decision": "approve"}'

call "$DEE" /absences "{$DAYS}"
call "$ADMIN_TOKEN" /calendar  # With Dee away too, Eve's requests of 500.01 or more have nowhere to go.
call "$ANN" /me/calendar       # Ann sees that gap too, but not the one for her own requests.
```

`kill $!` stops the server.

## How a request is routed
**Along a chain.** A stand-in acts only on days when the person who named them is away. A chain's limit is the smallest of its entries' limits and its people's own, so naming a stand-in never gives anyone more than a manager gave them. Someone whose own limit is 0 can't stand in. A chain never reaches the request's author, or passes through them.

**A limit for one kind binds.** If Ann names Bo for travel up to 100 and for everything up to 1,000, she passes him no travel over 100 on the days of the travel entry, whichever she entered first. If she has several travel entries for him, any of them may carry a request. Her entries for other people still count, and so do theirs for Bo.

**Up the line.** A request's line begins with its approver, and goes on to the approver of each person who escalates, even one who has left. It ends just before the request's author, or anyone who is already on it. The request goes to the first person on the line from whom a chain can carry it that day, so an approver's stand-ins come before the next person up. Only that chain's own limits count. Nobody escalates until a manager says so.

**As things change.** Open requests are routed again at midnight, and whenever an absence, an entry or an employee changes. So a request follows its author to a new approver, comes back down as soon as someone lower can take it, and leaves the exception queue by itself.

**If nobody can take it,** a manager may reject the exception, or assign it to another approver, from whom its line then starts. Nothing is approved straight from the queue. An exception's chain starts from the first person on the line who works here and whose own limit covers it. If there's no such person, it starts from the approver and passes nobody over.

## The calendars
The managers' calendar lists only days with trouble.
- Each of a day's `gaps` says which authors and kinds would be stuck even after climbing, from what amount, and why. Its `approver_id` is the authors' own approver, who may be present. An amount that's over every own limit on its line is no gap, since it's stuck whoever is away.
- A day's `request_ids` are the open requests that would be stuck for lack of cover, if they're still open then.
- `without_approver` lists those whose requests are stuck on every day, because nobody on their line still works here with a limit above 0.

Your own calendar is that one, cut down to your *people*. They're the current employees who would have you on the line of a new request, however far down they are.
- `author_ids` and `without_approver` keep only your people, and a gap's other fields are as a manager sees them.
- `request_ids` keeps the requests whose line you're on, and that you may see. So one from further down isn't listed until it has reached you, unless you're a manager.
- Gaps and days with nothing left are left out, and the rest keep their order.

## Routes
Each route takes a bearer token. A `?` marks a field that may be left out.

| Route | Who | Body or query |
|-|-|-|
| `GET /me`, `GET /employees`, `GET /kinds` | Everyone | |
| `POST /employees`, `PATCH /employees/:id` | Managers | `name`, `role` (employee or manager), `spending_limit`, `approver_id?`, `escalates?`, `has_left?`. A patch takes any of them |
| `POST /employees/:id/token` | `ADMIN_TOKEN` only | It takes no body, and returns a new `token` |
| `POST /kinds` | Managers | `name` |
| `POST /absences` | Everyone | `first_day`, `last_day`. A manager may add `employee_id` |
| `PUT /absences/:id` | Its employee, managers | `first_day`, `last_day` |
| `POST /stand-ins` | Everyone | `stand_in_id`, `first_day`, `last_day`, `spending_limit`, `kind_id?` (else every kind). A manager may add `employee_id` |
| `DELETE /absences/:id`, `DELETE /stand-ins/:id` | Its employee, managers | |
| `GET /absences`, `GET /stand-ins` | Everyone | `employee_id?`. Lists your own that aren't over, and where you're named. Managers see all |
| `POST /requests` | Everyone | `kind_id`, `amount`, `description` |
| `GET /requests`, `GET /requests/:id` | Its author, its chain, those it passed over, managers | `status?`, `author_id?` |
| `GET /inbox` | Everyone | The requests that are waiting with you |
| `POST /requests/:id/decision` | Its holder, or its author to withdraw | `decision` (approve, reject or withdraw), `note?`. A manager may reject an exception |
| `GET /exceptions` | Managers | The exception queue |
| `POST /requests/:id/assign` | Managers | `approver_id`, for an exception |
| `GET /calendar` | Managers | `from?` (today), `days?` (90, at most 366), `amount?` (ignores larger requests) |
| `GET /me/calendar` | Everyone | The same. It shows your own part of that calendar |

A request's `place` has its `status` (waiting, exception, approved, rejected or withdrawn), its `holder_id`, its `chain`, the `chain_limit`, and `passed_over`, the people on the line before the chain's first. An exception also has a `reason`, which is no_approver, no_stand_in, over_limit, reaches_author or loops.

A `name` or a `description` that's all white space, as Unicode defines it, gets 400 naming that field. Any other text is kept exactly as given.

Lists come as `items` and `next`, which you pass back as `after`. A write that's repeated with the same `idempotency-key` header is done once, except for a new token. `GET /healthz` needs no token, and says that the server is up without asking the database.

## Running it for an office
`stet build` writes the server to tmp/main. It creates its own tables, and several copies can share one database.

| Setting | What it is |
|-|-|
| `DATABASE_URL` | The database, on Postgres 14 or later |
| `ADMIN_TOKEN` | A secret of at least 16 bytes, which signs in employee 1, the first manager |
| `TZ` | The office's time zone, such as Europe/Berlin. Give every copy the same one, since nothing checks that |
| `HOST`, `PORT`, `HOSTS` | Where it listens (127.0.0.1:8080), and the names that it answers to |

### Tokens
Only `ADMIN_TOKEN` itself can ask for a token. Anyone else gets 403, even with another token of employee 1. A new token ends that employee's last one, but never `ADMIN_TOKEN`.

Marking someone as having left ends their token for good, so they need a new one if they come back. Asking for one while they're gone gets 409 `has_left`. No other change to an employee ends a token.

Whoever has `ADMIN_TOKEN` can act in anyone's name, since they can make a token for anyone. Changing it ends no other token, so after a leak, replace every token too, including employee 1's. Don't go back to an old value, which would work again.

### Upgrading
Stop any copies of an older build before you start this one, since they can't keep the rules that it adds, and nothing checks for them. They won't start again on the upgraded database.

Older builds let managers make tokens, and let a token work again when its owner came back. Upgrading ends the tokens of those who have left, but a current employee keeps theirs, so replace any that may be in the wrong hands.

## Limits
| Limit | What happens past it |
|-|-|
| An employee may have 400 absences and 400 entries that aren't over, and 1,000 open requests | The call gets 409 `over_quota` |
| A calendar's reply may be 250 MB (250,000,000 bytes) | It gets 400 `too_large`, and is never cut short to fit. Ask for fewer days, though a single day can be too large too |
| A calendar may take 10 minutes, and any other call 30 s, which includes its wait behind other writes | A write gets 503, and a read gets 504. A server that's too busy also answers 503 |
| A calendar may use 4 GiB of memory, and a write that routes requests 1 GiB | It gets 507 or 500. None of the offices below comes near that |

**There's no rate limit.** Nothing limits an employee's rate of calls, even for their calendar, or their closed requests. Writes that are waiting their turn can take all of a copy's database connections, so that reads wait too.

**Rerouting is slow in a very large office.** Each change of plans searches again for every open request, while other writes wait. One that passes 30 s gets 503 and changes nothing, even if it's a dismissal. To shut someone out when their dismissal gets 503, replace their token, which reroutes nothing.

**Lists lag after midnight.** They show yesterday's holders until rerouting has finished. It begins within some ten seconds, after any other writes, and later writes wait for it. A decision always goes by today's holder.

**Give a large office's server a few GB of memory.** A calendar takes about four times its reply's size while it's made, and several may be made at once.

### How long calls take
These offices have 2,000 people and 10,000 open requests, unless a row says otherwise. They go from the usual to the extreme.

| Office | A change of plans | One that moves every request | The managers' calendar |
|-|-|-|-|
| Ordinary holidays | 50 ms | | 10 s for a year |
| Every request climbs a line of 20 | 0.1 s | 6 s | 2 s for a year, and 0.1 s for each day with the top person away |
| Every request climbs a line of 200 | 0.2 s | 6 s | 15 s for a year, and 0.4 s for each such day |
| Every request climbs a line of 2,000 | 1.6 s | 18 to 28 s | 3 minutes for a year, and 11 s for each such day |
| All are away, with three stand-ins each and high limits | 4 s | 9 s | 5 s a day |
| All are away, with 400 entries each in force and 100 requests | 3 s | | 30 s a day |
| 500 people are all away, with 100 entries each | 5 s, or 14 s if half of the entries override the other half | | |
| All are away, on long loops for each of 20 kinds, with no requests | | | 5 s and 90 MB a day, so two days fit in a reply |
| All are away, on one loop with 20,000 requests | 10 s | It gets 503 | |

- Nothing limits a line's length. A line of 2,000 comes close to the 30 s that a change may take, and two months with its top person away would pass the calendar's 10 minutes.
- With 400 entries each in force, a new request or a decision takes 2 s.
- On the one loop, a return or a dismissal of anyone on it moves every request, and so gets 503. Midnight's rerouting takes about 4 minutes as the loop begins.
- Your own calendar searches only the teams that have some of your people, so it costs about your share of the managers'.

## What's proved, and what isn't
`stet prove --thorough` checks the proofs, and `stet test --thorough --scripts` runs the tests. The scripts need `psql`.

### Proved
**Routing,** for any plans, day and request:
- A request gets either one holder or the exception queue, and the queue only if no chain from anyone on its line could take it.
- It climbs no further than it must. A waiting request's `passed_over` lists just the people on its line before its chain, and no chain from any of them could take it.
- It never climbs past someone who doesn't escalate, or to or past its author.
- An exception's chain starts from the first person on the line who works here and has the limit, and passes over just those below them. If there's no such person, it passes over nobody.
- The holder is present, and each person before them is away and named the next for that day, kind and amount. The author is nowhere on that chain.
- The amount is within the chain's limit, and no limit along the chain is smaller than that one.
- On a day when someone has given a stand-in limits for one kind, nothing of that kind passes straight from them to that stand-in unless it's within one of those limits. Their every-kind entries for that stand-in don't count, but a larger request may still get there through someone else.

**Rerouting:**
- No route or job, even one that's added later, changes absences, stand-ins or employees without rerouting. Adding an employee and replacing a token are let off, since neither can move a request.
- Rerouting leaves each request that it reads with a holder whom the rules above allow today, or in the queue if there's none. That it reads every open request, and keeps an exception's reason and chain up to date, is only tested.
- A new request is routed by today's plans, and a request is routed again before a decision and after an assignment.

**Decisions:**
- Only the holder approves. Only the holder rejects, or a manager if it's an exception. Only the author withdraws. The rule for decisions always allows those, and allows nothing on a closed request.
- What's saved is that request, closed in the caller's name, with the chain, limit, amount and `passed_over` that it had.

**Both calendars,** whenever they're answered, for the days and up to the `amount` that you ask for. A request *lacks cover* if someone on its line works here and has the limit for it, but no chain from that line can take it. One that's over every limit on its line is stuck too, but has no gap of its own and isn't listed.
- The managers' calendar misses nothing. Every request that could be made and would lack cover falls in one of that day's gaps, and every open one that would is listed.
- Your own misses none of your people's gaps. Of the open requests that you may see, it lists each that has you on its line and would lack cover.
- Your own names only your people, as a gap's authors or in `without_approver`, and lists only requests whose line you're on.
- Neither raises a false alarm. A gap's authors and kinds do lack cover at its `from_amount`, and so does each listed request. Each day that's shown has a gap or a request.

The rest is only tested: that only a calendar over the size limit is refused, a gap's reason and chain, who belongs in `without_approver`, that your gaps match the managers' field for field and in order, and that your calendar keeps from you the requests that you may not see.

**Tokens:** a token that the server handed out, even employee 1's, never passes the check for `ADMIN_TOKEN`. That the token route makes that check, and that `ADMIN_TOKEN` itself is recognized rightly, are only tested.

**Where the proofs stop.** They don't cover which rows a statement reads or writes, who signed in, or what the reply's JSON says. So it's only tested that the rules are given the right plans, days, approver and caller, and a stored request's own author, kind and amount. Nor do they promise an answer. That calls fit in their time and memory is only tested, in the offices under Size.

### Checked by the database, at each commit
- An open request is in exactly one place, and its amount is within its stored limit.
- Its holder is the end of its chain, still works here, has at least the chain's limit, and isn't away on the day that it was last routed for. So a change of plans that left it with the wrong person for one of those reasons is refused too. Its author isn't on that chain.
- Only its holder approves it, and the whole chain is then checked against the plans: who is away, who named whom, and every limit. It has to start on the request's line, with `passed_over` leading up to it through people who escalate, none of them its author. A step that has entries for the request's kind has to be within one of those.
- A request begins open, keeps its amount, chain, limit and `passed_over` as it's closed, never changes after that, and is never deleted.
- Someone who has left has no token stored, so there's none for their return to bring back.

The database doesn't check that an exception has no chain, that a request climbed no further than it had to, or that the day a request was routed for is today.

### Only tested
- **Against a plain model,** after each of 1,280 random steps, half of them in offices where people escalate: loading the plans and saving the places, who sees a request, which of one person's chains is chosen, that its limit is no lower than it need be, an exception's or a gap's reason, the inboxes, the queue, assigning, `without_approver`, and that each person's calendar is exactly their part of the managers'.
- **Time:** that rerouting runs at midnight and at startup, in the office's time zone, and again after a clock that's behind has placed a request.
- **Who may see and do what.** Each route is tried as each kind of caller, and a colleague's replies are compared in two offices that differ in one request. Each write but the admin's own is also made to wait behind its caller's dismissal or new token, and a manager's behind their demotion. Ids count up, so a colleague can tell how many requests there have been.
- **Tokens.** Only `ADMIN_TOKEN` is given one, and one that was replaced or whose owner left stays ended, even if it was made while they were being dismissed.
- **Upgrading:** open requests follow a limit for one kind as the server starts, closed ones stay as they are, and those who had left lose their tokens. Nobody escalates until a manager says so.
- **Blank text.** Each of Unicode's white spaces is refused in each name and description, and blank ones that are already stored keep working.
- **Races.** Approvals and new requests race changes of plans and limits in about 900 simulated runs. An approval up the line also races the changes that bring it back down. On two real copies, an approval races eleven kinds of change, in both orders and freely.
- **Quotas.** Each is tried at its edge, including with plans that are over and requests that are closed.
- **Size.** The scripts in test/ run the built server in offices of up to 2,000 people, with everyone away, long lines, long loops, full quotas and calendars of up to 90 MB. The scripts in slow/ go further, and try every route in such offices, but have to be run by hand.
