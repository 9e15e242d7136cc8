# Notes

## Open questions
None.

## Rules that must always hold
1. Every open request sits with exactly one person, or in the exception queue.
2. A request never reaches its own author for approval.
3. Nobody approves more than the smallest limit along the chain that reached them.
4. A request never waits with someone who is away, or in the exception queue while a chain could take it. It moves when plans change, and when a new day begins.
5. Only the person who holds a request approves it, and a decision is final.
6. The calendar shows every day on which chains loop or run out and climbing doesn't help, and no other.
7. Nobody but me or an office manager changes my plans, and colleagues don't see requests that they have no part in.
8. Once my token is replaced, or I've left or been demoted, nothing more is saved on the old access, even by a call that was already waiting.
9. When I give a stand-in a limit for one kind, nothing of that kind passes from me to them on an entry for every kind.
10. Nobody without `ADMIN_TOKEN` can get a token, for anyone.
11. A token that has stopped working never works again.
12. A request climbs no further than it must. It's never with someone higher up, or their stand-in, while someone lower on its line or their stand-ins could take it.
13. A request never climbs past someone who doesn't escalate, and never to or past its own author.
14. My calendar shows each gap that the managers' calendar shows for my people, and no gap for anyone else.
15. A calendar that's answered is whole. It never leaves out a day or a gap in order to fit.
16. In a large office that's within the quotas, such as those in README.md, a call gets its answer or a refusal that README.md describes, and never 500 or 507.

## Other rules
- One server is one office, with one currency. Amounts are whole cents, up to 999,999,999,999.99, and a limit applies to each request by itself.
- A request goes first to the approver whom an office manager has set for its author. Authors don't choose.
- Only managers set whether someone `escalates`, and that's a change of plans. It's false unless given, and for everyone in an upgraded database.
- A request's line begins with its approver, or the assigned one, and goes on to the approver of each person who escalates, even one who has left. It ends just before its author, or anyone who is already on it.
- A request goes to the first person on its line from whom a chain can carry it that day. The chain starts afresh there, so the limits of those who were passed over don't count.
- Those who were passed over may see the request, but that gives them no decision. People further up the line have no part in it.
- A closed request keeps its `passed_over`, which is empty if it was closed before requests could climb.
- The limits along a chain include the own limit of everyone on it. So naming a stand-in never gives anyone more than an office manager gave them, and someone whose limit is 0 can't stand in.
- A chain never passes through an absent author to the author's stand-in, since authors could then pick who approves their own purchases.
- Absences and stand-ins cover whole days, including the first and the last. They may overlap, and can't be entered once they're over. Weekends and holidays are days like any other.
- A stand-in acts only on days when the person who named them is away, and isn't asked to accept.
- On a day when someone has an entry for a stand-in and one kind, their every-kind entries for that stand-in don't count for that kind, whichever was entered first. Any of their entries for that stand-in and kind may carry the request. Their entries for other stand-ins still count, and so do other people's for this one, so the request may still reach that stand-in by another chain.
- If several chains from one person work, the shortest wins. Between chains of one length, each person's entry for that kind comes before one for every kind, then the lower limit, and then the newer entry.
- An exception's chain starts from the first person on its line who still works here and whose own limit covers the amount. If there's none, it starts from the approver and passes nobody over, so it's no_approver if the approver has left, even if they escalate.
- From there, the reason and chain shown are where each person's first usable choice leads. If someone has none, it's reaches_author when only the author could have taken it, and otherwise over_limit when only a limit was in the way.
- A request goes back down its line as soon as someone lower can take it, and follows its author to a new approver. An exception leaves the queue by itself once a chain can take it.
- After midnight, lists show yesterday's holder until rerouting has finished. That's some ten seconds before it begins, any wait behind other writes, and then the time that rerouting itself takes, which in a very large office can be the longest part. A decision always goes by today's holder.
- A manager may give an exception another approver, or reject it. Nothing is approved straight from the queue, so limits hold there too.
- An assigned request keeps its new approver, even after the usual one returns. A new line starts from them. Assigning is refused if no chain from that line could take it that day, or if it's the manager's own request.
- Someone who has left can't sign in, holds nothing and passes nothing to their stand-ins. Their own open requests carry on.
- Marking someone as having left ends their token for good, so they need a new one if they come back. Asking for a token for them while they're gone gets 409, `has_left`. No other change to an employee ends a token.
- Only a caller who signed in with `ADMIN_TOKEN` itself is given tokens. Everyone else gets 403, even for their own, and even with a stored token of employee 1.
- Upgrading ends the tokens of those who have left, and keeps those of current employees. That includes a token that a manager made, and the old token of someone who left and came back before the upgrade, since nothing recorded either.
- Managers are trusted: they can change anyone's limit or approver, including their own.
- Whoever runs the copies is trusted to give them one time zone, and to stop old ones. Nothing checks either.
- Either calendar may take up to 10 minutes to answer, and any other call up to 30 seconds.
- A calendar whose single day is over the size limit is refused like any other. Where my line loops back to me, the gaps for my own requests count toward my calendar's size, though they aren't sent.
- Each change of plans searches again for every open request, while other writes wait. One that passes 30 seconds gets 503, even if it's a dismissal.
- Employees are trusted not to flood the server. Nothing limits their rate of calls or their closed requests.
- A blank name or description that an older build saved keeps working. A patch that gives a blank name gets 400, even if it's the stored one. A decision's note may be blank, and zero-width characters aren't white space.
- Kinds' names are compared exactly, so "travel" and "Travel" are two kinds.
- `GET /healthz` says that the server is up, and doesn't ask the database.
- Everyone can see each employee's name, role, limit and approver, and whether they escalate.
- An amount over the own limit of everyone on its line who still works here isn't a gap on the calendar, since it's stuck whoever is away. Any other that would be an exception is one, even on a day when the author's own approver is present.
- A gap's `approver_id` is its authors' own approver, wherever its chain starts.
- My *people* are the current employees who have me on the line that a new request of theirs would follow. Standing in for someone doesn't make their people mine, and nor does being a manager.
- My calendar is the managers', in the same order, with only my people in `author_ids` and `without_approver`. Gaps and days with nothing left are left out, and gaps that now look alike aren't merged. It should take no longer than the managers' for the same query.
- My calendar lists a request if I'm on its line and may see it, even if it was assigned or its author has left. A manager may see them all.
- A gap on my calendar has its whole reason and chain, so I can tell that the colleagues on it are away that day, and whom they named. An approver may therefore learn when a colleague is away, by naming them as a stand-in.
- An employee may have 400 absences and 400 stand-in entries that aren't over, and 1,000 open requests.
