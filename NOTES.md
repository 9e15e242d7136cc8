# Notes

## Open questions
None.

## Rules that must always hold
1. Every open request sits with exactly one person, or in the exception queue.
2. A request never reaches its own author for approval, and never climbs past them or past someone who doesn't escalate.
3. Nobody approves more than the smallest limit along the chain that reached them. When I give a stand-in a limit for one kind, nothing of that kind passes from me to them on an entry for every kind.
4. A request never waits with someone who is away, or in the exception queue while a chain could take it. Nor is it with someone higher up, or their stand-in, while someone lower on its line or their stand-ins could take it. It moves when plans change, and when a new day begins.
5. Only the person who holds a request approves it, and a decision is final.
6. A calendar that's answered is whole, however large it is. The managers' shows every day on which chains loop or run out and climbing doesn't help, and no other. Mine shows each of its gaps for my people, and no gap for anyone else.
7. Nobody but me or an office manager changes my plans, and colleagues don't see requests that they have no part in.
8. Once my token is replaced, or I've left or been demoted, nothing more is saved on the old access, even by a call that was already waiting. A token that has stopped working never works again.
9. Nobody without `ADMIN_TOKEN` can get a token, for anyone.
10. In a large office that's within the quotas, such as those in README.md, a call gets its answer or a refusal that README.md describes, and never 500 or 507.

## Other rules
These are the ones that neither SPEC.md nor README.md gives.

### The office
- One server is one office, with one currency. Amounts are whole cents, up to 999,999,999,999.99, and a limit applies to each request by itself.
- Managers are trusted: they can change anyone's limit or approver, including their own.
- Everyone can see each employee's name, role, limit and approver, and whether they escalate.
- Someone who has left holds nothing, and passes nothing to their stand-ins. Their own open requests carry on.
- Kinds' names are compared exactly, so "travel" and "Travel" are two kinds.
- A patch that gives a blank name gets 400, even if it's the stored one. A decision's note may be blank, and zero-width characters aren't white space.

### Plans and routing
- Absences and entries cover whole days, including the first and the last. They may overlap, and can't be entered once they're over. Weekends and holidays are days like any other.
- A stand-in isn't asked to accept.
- If several chains from one person work, the shortest wins. Between chains of one length, each person's entry for that kind comes before one for every kind, then the lower limit, and then the newer entry.
- An exception's reason and chain are where each person's first usable choice leads. If someone has none, it's reaches_author when only the author could have taken it, and otherwise over_limit when only a limit was in the way. If nobody on the line has the limit and the approver has left, it's no_approver, even if they escalate.
- An assigned request keeps its new approver, even after the usual one returns. Assigning is refused if no chain from the new line could take it that day, or if it's the manager's own request.
- A request that was closed before requests could climb has an empty `passed_over`.

### My calendar
- It lists a request even after its author has left, and doesn't merge gaps that look alike once they're cut down to my people. It should take no longer than the managers' for the same query.
- Where my line loops back to me, the gaps for my own requests count toward its size limit, though they aren't sent.
- A gap has its whole reason and chain, so I can tell that the colleagues on it are away that day, and whom they named. An approver may therefore learn when a colleague is away, by naming them as a stand-in.
