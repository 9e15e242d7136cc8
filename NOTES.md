# Notes

## Open questions
SPEC.md is silent on these. Each has the answer that the program gives today.
- **Does a stand-in's own spending limit count as a limit "along the chain"?** Yes, as does the own limit of everyone the request passes through. So naming a stand-in never gives anyone more than an office manager gave them, and someone whose limit is 0 can't stand in.
- **Who approves a request in the first place?** The approver whom an office manager has set for its author. Authors don't choose.
- **What if the amount is over that approver's own limit?** It goes to the exception queue, and doesn't climb to the approver's approver.
- **May a chain pass through an absent author to the author's stand-in?** No, since authors could then pick who approves their own purchases.
- **What may a manager do with an exception?** Give it another approver, or reject it. Nothing is approved straight from the queue, so limits hold there too.
- **Does a stand-in's entry for one kind cap their entry for every kind?** No. If Ann names Bo for travel up to 100 and for everything up to 1,000, he may approve travel for 500. The alternative is that only the entry for that kind counts.
- **Should managers be kept from approving their own requests by another route?** They aren't. A manager can make a token for their own approver, and approve in that name. The alternative is that only the admin hands out tokens.
- **Does an old token work again when someone who left comes back?** Yes, until a manager replaces it. The alternative is that leaving ends it for good.
- **How large can an office be?** Each change of plans searches again for every open request, while other writes wait. With 500 people all away, 100 stand-ins each and 10,000 requests open, that took 16 seconds. One that passes 30 gets 503, even if it's a dismissal. The alternative is to share searches between requests, or to lower the quotas.
- **Are employees trusted not to flood the server?** Yes. Nothing limits their rate of calls or their closed requests, and writes that are waiting their turn can take all of a copy's database connections, so that reads wait too. The alternative is a rate limit for each caller.

## Rules that must always hold
1. Every open request sits with exactly one person, or in the exception queue.
2. A request never reaches its own author for approval.
3. Nobody approves more than the smallest limit along the chain that reached them.
4. A request never waits with someone who is away, or in the exception queue while a chain could take it. It moves when plans change, and when a new day begins.
5. Only the person who holds a request approves it, and a decision is final.
6. The calendar shows every day on which a chain loops or runs out, and no other.
7. Nobody but me or an office manager changes my plans, and colleagues don't see requests that they have no part in.
8. Once my token is replaced, or I've left or been demoted, nothing more is saved on the old access, even by a call that was already waiting.

## Other rules
- One server is one office, with one currency. Amounts are whole cents, up to 999,999,999,999.99, and a limit applies to each request by itself.
- Absences and stand-ins cover whole days, including the first and the last. They may overlap, and can't be entered once they're over. Weekends and holidays are days like any other.
- A stand-in acts only on days when the person who named them is away, and isn't asked to accept.
- If several chains work, the shortest wins. Between chains of one length, each person's entry for that kind comes before one for every kind, then the lower limit, and then the newer entry.
- If no chain works, the reason and chain shown are where each person's first usable choice leads. If someone has none, it's reaches_author when only the author could have taken it, and otherwise over_limit when only a limit was in the way.
- A request goes back to its approver when they return, and follows its author to a new approver. An exception leaves the queue by itself once a chain can take it.
- Lists may show yesterday's holder for some ten seconds after midnight. A decision always goes by today's.
- An assigned request keeps its new approver, even after the usual one returns. Assigning is refused if nobody on the new chain could take it that day, or if it's the manager's own request.
- Someone who has left can't sign in, holds nothing and passes nothing on. Their own open requests carry on.
- Managers are trusted: they can change anyone's limit, approver or token, including their own.
- The calendar may take up to 10 minutes to answer, and any other call up to 30 seconds.
- Kinds' names are compared exactly, so "travel" and "Travel" are two kinds.
- `GET /healthz` says that the server is up, and doesn't ask the database.
- Everyone can see each employee's name, role, limit and approver.
- An amount over the approver's own limit isn't a gap on the calendar, since it's stuck whoever is away.
- An employee may have 400 absences and 400 stand-in entries that aren't over, and 1,000 open requests.
