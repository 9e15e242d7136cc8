# Reviews

## 2027-01-07, at d54a4c5
No request was routed wrongly, no calendar was wrong, and nobody decided what wasn't theirs. The three bugs are calls that fail in a large office.

### What was tried
- 7,000 random steps in 100 small offices, against a separate model of NOTES.md's rules: every open request's place, assigning, approving, the managers' calendar and everyone's own. They agreed.
- Odd text, amounts, dates (the years 1 to 9999), patches, queries and pages. Strangers, ended tokens, repeated writes, three decisions at once, midnight, a kill and restart, and an unknown time zone.
- 2,000 people with 300,000 closed requests, 100 own calendars at once, and the offices below.
- Upgrades and several copies on one database weren't tried.

### Bugs
Each office has 20 kinds, ten people to an approver, and plans within the quotas. The rows were loaded by SQL, and the server was `stet build`'s, on four cores. Where a 500 begins will vary with the machine.

**1. The calendar fails when a shutdown leaves long loops.**
- *Input:* 500 people, each with a limit of 5,000, and no requests. Nobody escalates. For kind k, each names the person k ids further on, wrapping round, up to 5,000. All are away for the 14 days from tomorrow. `GET /calendar`.
- *Right answer:* 200, with those 14 days. SPEC.md promises the days when a chain loops, and NOTES.md gives the calendar 10 minutes. README.md's limits speak only of time, even with 2,000 people away.
- *What it did:* 500 after 7 s, "this needs more CPU time than a request's limit of 250 ms". With 1,000 people, it's 507, "this needs more than a request's memory limit". With 2,000, even `from=`tomorrow`&days=1&amount=0.01` gets 500, so no query shows that day.
- *Also:* with 2,000 people, one kind, and each naming just the next person, 7 such days worked and 10 got 500. With 2,000 who escalate and name the next two for each kind, at random limits of 100 to 5,000, and 10,000 requests open, one day got 507 after 44 s. So did the top person's `GET /me/calendar`, after 36 s. Shutdowns with short chains worked.

**2. A year's calendar fails where there are many stand-in entries, even for someone with no people.**
- *Input:* 2,000 people who escalate, and no requests. Each has eight five-day holidays spread over the year, and for each holiday names two colleagues for each kind. That's 320 entries each, of the 400 allowed. `GET /calendar?days=366`, and `GET /me/calendar?days=366` from someone who is nobody's approver.
- *Right answer:* 200 for both. With six holidays they take under 2 s, and the managers' reply is 1.5 MB. The ticket says that someone on nobody's line gets 200, with empty lists.
- *What it did:* both got that same 500, in under 2 s. With seven holidays, the managers' calendar answered while both own calendars that were tried got 500. The default 90 days worked, even with ten.

**3. On a day with very many entries in force, requests can't be made or closed.**
- *Input:* 2,000 people, all away today, each with 400 entries that cover today (20 colleagues for each kind), and about 100 requests open. `POST /requests`, a withdrawal, or a manager's rejection of an exception. The quotas allow this office, though it's an unlikely one.
- *Right answer:* 201 or 200, since NOTES.md gives these calls 30 s. A change of plans in that office, which reroutes every request, succeeds in under 4 s.
- *What it did:* each got 500 in under 2 s, "this needs more CPU time than a request's limit of 250 ms: it may have been done". No new request was saved. With 300 entries each a new request failed too, and with 200 it worked.

### For the owner to decide
These follow NOTES.md, and each was seen.
1. **An approver can look up the holidays of colleagues whom they choose.** Cy can't list Flo's absences, and she has nothing to do with his team. He enters a year's absence from tomorrow and names her, which she isn't asked to accept. His calendar then shows the two days on which she's away, and that her cover ends at 750. He deletes both entries, and her list has no sign of them. It works for any colleague with a limit, on the days when their cover falls short of his. NOTES.md says that a gap shows who on its chain is away, but not that the caller can pick them.
2. **`GET /me/calendar` lists fewer requests than the ticket says.** In its case 2, Dee is on the line of Eve's 800, which would be stuck tomorrow. She sees the gap, but her `request_ids` is empty. This is NOTES.md's open question.
3. **A manager can approve someone else's exception of any amount alone.** One with a limit of 0 raised it to 900,000, assigned an exception for that much to himself, approved it, and set it back. The request shows the assignment and his approval, but no route shows who changed the limit. Managers are trusted, by NOTES.md.

The owner has already accepted that a limit for one kind can be passed by way of a third person, that lists lag after midnight (about 10 s here), and that there's no rate limit.
