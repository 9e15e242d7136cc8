# Notes

## Open questions
SPEC.md is silent on these. Each has the answer that the program gives today.
- **Does a stand-in's own spending limit count as a limit "along the chain"?** Yes, as does the own limit of everyone the request passes through. So naming a stand-in never gives anyone more than an office manager gave them, and someone whose limit is 0 can't stand in.
- **Who approves a request in the first place?** The approver whom an office manager has set for its author. Authors don't choose.
- **What if the amount is over that approver's own limit?** It goes to the exception queue, and doesn't climb to the approver's approver.
- **May a chain pass through an absent author to the author's stand-in?** No, since authors could then pick who approves their own purchases.
- **What may a manager do with an exception?** Give it another approver, or reject it. Nothing is approved straight from the queue, so limits hold there too.

## Rules that must always hold
1. Every open request sits with exactly one person, or in the exception queue.
2. A request never reaches its own author for approval.
3. Nobody approves more than the smallest limit along the chain that reached them.
4. A request never waits with someone who is away, or in the exception queue while a chain could take it. It moves when plans change, and when a new day begins.
5. Only the person who holds a request approves it, and a decision is final.
6. The calendar shows every day on which a chain loops or runs out, and no other.
7. Nobody but me or an office manager changes my plans, and colleagues don't see requests that they have no part in.
