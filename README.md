# Out of Office Cover

An HTTP service on Postgres that routes purchase requests past absent approvers. SPEC.md says what it's for, and NOTES.md has its rules.
