# Reviews

## 2027-01-07, at d54a4c5
No request was routed wrongly, no calendar was wrong, and nobody decided what wasn't theirs. The three bugs are calls that fail in a large office.

### What was tried
- 7,000 random steps in 100 small offices, against a separate model of NOTES.md's rules: every open request's place, assigning, approving, the managers' calendar and everyone's own. They agreed.
- Odd text, amounts, dates (the years 1 to 9999), patches, queries and pages. Strangers, ended tokens, repeated writes, three decisions at once, midnight, a kill and restart, and an unknown time zone.
- 2,000 people with 300,000 closed requests, 100 own calendars at once, and the offices below.
- Upgrades and several copies on one database weren't tried.

### Bugs
Each office has 20 kinds, ten people to an approver, and plans within the quotas. The rows were loaded by SQL, and the server was `stet build`'s, on four cores. Where a 500 begins will vary with the machine.

**1. The calendar fails when a shutdown leaves long loops.**
- *Input:* 500 people, each with a limit of 5,000, and no requests. Nobody escalates. For kind k, each names the person k ids further on, wrapping round, up to 5,000. All are away for the 14 days from tomorrow. `GET /calendar`.
- *Right answer:* 200, with those 14 days. SPEC.md promises the days when a chain loops, and NOTES.md gives the calendar 10 minutes. README.md's limits speak only of time, even with 2,000 people away.
- *What it did:* 500 after 7 s, "this needs more CPU time than a request's limit of 250 ms". With 1,000 people, it's 507, "this needs more than a request's memory limit". With 2,000, even `from=`tomorrow`&days=1&amount=0.01` gets 500, so no query shows that day.
- *Also:* with 2,000 people, one kind, and each naming just the next person, 7 such days worked and 10 got 500. With 2,000 who escalate and name the next two for each kind, at random limits of 100 to 5,000, and 10,000 requests open, one day got 507 after 44 s. So did the top person's `GET /me/calendar`, after 36 s. Shutdowns with short chains worked.

**2. A year's calendar fails where there are many stand-in entries, even for someone with no people.**
- *Input:* 2,000 people who escalate, and no requests. Each has eight five-day holidays spread over the year, and for each holiday names two colleagues for each kind. That's 320 entries each, of the 400 allowed. `GET /calendar?days=366`, and `GET /me/calendar?days=366` from someone who is nobody's approver.
- *Right answer:* 200 for both. With six holidays they take under 2 s, and the managers' reply is 1.5 MB. The ticket says that someone on nobody's line gets 200, with empty lists.
- *What it did:* both got that same 500, in under 2 s. With seven holidays, the managers' calendar answered while both own calendars that were tried got 500. The default 90 days worked, even with ten.

**3. On a day with very many entries in force, requests can't be made or closed.**
- *Input:* 2,000 people, all away today, each with 400 entries that cover today (20 colleagues for each kind), and about 100 requests open. `POST /requests`, a withdrawal, or a manager's rejection of an exception. The quotas allow this office, though it's an unlikely one.
- *Right answer:* 201 or 200, since NOTES.md gives these calls 30 s. A change of plans in that office, which reroutes every request, succeeds in under 4 s.
- *What it did:* each got 500 in under 2 s, "this needs more CPU time than a request's limit of 250 ms: it may have been done". No new request was saved. With 300 entries each a new request failed too, and with 200 it worked.

### For the owner to decide
These follow NOTES.md, and each was seen.
1. **An approver can look up the holidays of colleagues whom they choose.** Cy can't list Flo's absences, and she has nothing to do with his team. He enters a year's absence from tomorrow and names her, which she isn't asked to accept. His calendar then shows the two days on which she's away, and that her cover ends at 750. He deletes both entries, and her list has no sign of them. It works for any colleague with a limit, on the days when their cover falls short of his. NOTES.md says that a gap shows who on its chain is away, but not that the caller can pick them.
2. **`GET /me/calendar` lists fewer requests than the ticket says.** In its case 2, Dee is on the line of Eve's 800, which would be stuck tomorrow. She sees the gap, but her `request_ids` is empty. This is NOTES.md's open question.
3. **A manager can approve someone else's exception of any amount alone.** One with a limit of 0 raised it to 900,000, assigned an exception for that much to himself, approved it, and set it back. The request shows the assignment and his approval, but no route shows who changed the limit. Managers are trusted, by NOTES.md.

The owner has already accepted that a limit for one kind can be passed by way of a third person, that lists lag after midnight (about 10 s here), and that there's no rate limit.

## 2027-01-07, at 4e8149a
A second review of the same code, of what the first left out. No write was lost or doubled, and upgrades were sound. It found one more bug, again in a large office.

### What was tried
- Upgrades from three older builds (9ed75f9, a0e8cab and 5e7ff6d), each with four random offices, and two new copies starting at once. Requests kept their places, holders could still approve, writes from before the upgrade weren't done again when repeated, and the old builds wouldn't start afterwards. Also one upgrade with a million closed requests, where one copy was killed as it started.
- Two copies and eight callers for 100 s, retrying under idempotency keys, through 33 kills, stops, freezes and cuts of the database's connections. Each of 1,692 requests and 585 decisions was saved once, the plans matched the replies, and rerouting afresh moved nothing.
- Repeats after a demotion, someone else's idempotency key, paging while rows are deleted, eight slow calendars at once beside writes, and callers who hang up on a calendar.
- Midnight, changes of plans and restarts during a shutdown, with up to 5,000 people and 25,000 open requests.
- Postgres itself wasn't restarted or failed over, and no pooler or restored backup was tried.

### Bugs
The rows were loaded by SQL, and the server was `stet build`'s, on four cores.

**1. Once a shutdown with a long loop begins, no plans can be changed, and nobody can be dismissed.**
- *Input:* one kind, and nobody escalates. 2,000 people with a limit of 5,000 are away for the week from tomorrow. Each names the next for that week, up to 5,000, and the last names the first. Another 1,000 people, with a limit of 0 and approvers among those, have 20 open requests each, all under 3,000. That's within the quotas, though so long a loop is unlikely. Let midnight pass and rerouting finish, and then send `PATCH /employees/77` with `{"has_left": true}`, or add or delete an absence or a stand-in.
- *Right answer:* each is saved, and the dismissed employee's token ends. NOTES.md lets a change of plans fail only by passing 30 s, with 503. An absence weeks ahead moves no request, and with half as many requests it was saved in 5 s.
- *What it did:* each got 500 in about 2 s, "this needs more than a request's memory limit of 268435456 bytes: it may have been done", and none was saved. The dismissed employee could still sign in. Deleting an absence or an entry that would break the loop failed in the same way, and a restart didn't help. New requests and a manager's rejection still worked. Changes worked again after the midnight on which the absences ended.

### For the owner to decide
README.md or NOTES.md allows for each of these, and each was seen.
1. **The 30 s limit can keep someone from coming back, at 10,000 requests too.** In that office with half the requests, deleting one person's absence got 503 after 30 s, so the requests that they could have taken stayed in the queue. A dismissal got 503 too. So did a return with short chains, at 5,000 people, three stand-ins each and 25,000 requests. The first midnight's rerouting took about 2 minutes in the first of those offices. In the bug's it took about 4, and a new request got 503 meanwhile.
2. **Changing a leaked `ADMIN_TOKEN` doesn't shut its holder out.** A token that they made for employee 1 still signed in as a manager afterwards, and raised a limit to 900,000. Making it needn't end a token that anyone uses, no route shows that it exists, and employee 1 can't be dismissed. `POST /employees/1/token` ends it, but README.md doesn't say to replace tokens after a leak.
3. **A copy with the wrong `TZ` lets yesterday's stand-in approve.** With one copy still in yesterday, Bo's approval got 404 from the right copy and 200 from the other, though Ann was back. The request had also gone back to Bo, and stayed there for the 39 s that it was watched. README.md says to give every copy the same zone, and nothing refuses one that differs.
4. **An old copy that's left running through an upgrade still lets managers make tokens.** A manager got one for her own approver from a0e8cab's build, and the new copy accepted it. README.md says to stop old copies first, and nothing checks that.
