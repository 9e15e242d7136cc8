# Out of Office Cover

An HTTP service on Postgres that routes purchase requests past absent approvers. It follows stand-ins for absent stand-ins to someone present, carries the tightest spending limit along the way, and reroutes waiting requests when plans change. Office managers get an exception queue, and a calendar of the days when a chain loops or runs out. NOTES.md has the rules, and the choices made where SPEC.md is silent.

## Running it
`stet build` writes the server to tmp/main. It needs Postgres 14 or later, and creates its own tables. Several copies can share one database.

| Setting | |
|-|-|
| `DATABASE_URL` | The database. To try it without one, run `kit/bin/with-database tmp/main` |
| `ADMIN_TOKEN` | At least 16 bytes. It signs in employee 1, the first manager |
| `TZ` | The office's time zone, such as Europe/Berlin. Give every copy the same one |
| `HOST`, `PORT`, `HOSTS` | Where it listens (127.0.0.1:8080), and the names that it answers to |

With the server running on an empty database, this has Ann go away, and Eve's request reach Bo:

```sh
call() { curl -s "127.0.0.1:${PORT:-8080}$2" -H "Authorization: Bearer $1" ${3:+--json "$3"}; echo; }
token() { call "$ADMIN_TOKEN" "/employees/$1/token" '{}' | cut -d '"' -f 4; }

call "$ADMIN_TOKEN" /kinds '{"name": "travel"}'
call "$ADMIN_TOKEN" /employees '{"name": "Ann", "role": "employee", "spending_limit": 5000}'
call "$ADMIN_TOKEN" /employees '{"name": "Bo", "role": "employee", "spending_limit": 2000}'
call "$ADMIN_TOKEN" /employees '{"name": "Eve", "role": "employee", "spending_limit": 0, "approver_id": 2}'
ANN=$(token 2) BO=$(token 3) EVE=$(token 4)

DAYS="\"first_day\": \"$(date +%F)\", \"last_day\": \"$(date +%F)\""
call "$ANN" /absences "{$DAYS}"
call "$ANN" /stand-ins "{$DAYS, \"stand_in_id\": 3, \"spending_limit\": 500}"
call "$EVE" /requests '{"kind_id": 1, "amount": 120.50, "description": "Train to Leeds"}'
call "$BO" /requests/1/decision '{"decision": "approve"}'
call "$ADMIN_TOKEN" /calendar  # Today, Eve's requests of 500.01 or more have nowhere to go.
```

## Routes
Each takes a bearer token. A `?` marks a field that may be left out.

| Route | Who | Body or query |
|-|-|-|
| `GET /me`, `GET /employees`, `GET /kinds` | Everyone | |
| `POST /employees`, `PATCH /employees/:id` | Managers | `name`, `role` (employee or manager), `spending_limit`, `approver_id?`, `has_left?`. A patch takes any of them |
| `POST /employees/:id/token` | Managers | Returns a new token, and ends the last |
| `POST /kinds` | Managers | `name` |
| `POST /absences` | Everyone | `first_day`, `last_day`. A manager may add `employee_id` |
| `PUT /absences/:id` | Its employee, managers | `first_day`, `last_day` |
| `POST /stand-ins` | Everyone | `stand_in_id`, `first_day`, `last_day`, `spending_limit`, `kind_id?` (else every kind). A manager may add `employee_id` |
| `DELETE /absences/:id`, `DELETE /stand-ins/:id` | Its employee, managers | |
| `GET /absences`, `GET /stand-ins` | Everyone | `employee_id?`. Lists your own that aren't over, and where you're named. Managers see all |
| `POST /requests` | Everyone | `kind_id`, `amount`, `description` |
| `GET /requests`, `GET /requests/:id` | Its author, its chain, managers | `status?`, `author_id?` |
| `GET /inbox` | Everyone | The requests that are waiting with you |
| `POST /requests/:id/decision` | Its holder, or its author to withdraw | `decision` (approve, reject or withdraw), `note?`. A manager may reject an exception |
| `GET /exceptions` | Managers | The exception queue |
| `POST /requests/:id/assign` | Managers | `approver_id`, for an exception |
| `GET /calendar` | Managers | `from?` (today), `days?` (90, at most 366), `amount?` (ignores larger requests) |

Lists come as `items` and `next`, which you pass back as `after`. A write that's repeated with the same `idempotency-key` header is done once, except for a new token. `GET /healthz` needs no token.

A request's `place` has its `status` (waiting, exception, approved, rejected or withdrawn), its `holder_id`, the `chain` of people from its approver onward, and the `chain_limit`. An exception has a `reason`: no_approver, no_stand_in, over_limit, reaches_author or loops.

The calendar lists only days with trouble. Each of a day's `gaps` says which authors and kinds would be stuck, from what amount, and why. `request_ids` are the open requests that would be stuck if they're still open then. `without_approver` lists those whose requests are stuck on every day, because their approver is missing, has left or has a limit of 0.

## What's proved, and what isn't
**Proved,** for any plans, day and request that the functions are given:
- Routing gives a request either one holder or the exception queue.
- The holder is present, and each person before them is away and named the next for that day, kind and amount. The author is nowhere on that chain.
- The amount is within the chain's limit, and no limit along the chain is smaller than that one.
- Routing chooses the exception queue only if no chain at all could take the request.
- Only a waiting request's holder can approve it, and a closed request can't be decided again.
- The search behind the calendar finds the exact cent at which one author's requests of one kind get stuck.

**Checked by the database on every write:** an open request is in exactly one place, its holder isn't its author, its amount is within its stored limit, only its holder approves it, and a closed request never changes.

**Only tested:** loading the plans and saving the places, rerouting after each change and at midnight, which of several chains is chosen, an exception's reason, gathering the calendar's days, authors and kinds, who may see and do what, and writes that race. The tests compare the server with a plain model, and run two real copies on one database.

At 2,000 employees and 10,000 open requests, a change of plans took 60 ms, or half a second with everyone away, and a year's calendar took about 10 s.
