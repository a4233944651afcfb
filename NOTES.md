# Notes

## Open questions about the spec
SPEC.md is a short brief, so these were decided here. The owner may want another answer.

1. **What is the exposure score?** A physicist defines it, as a coefficient times a product of
   settings, each raised to a whole power. An increase is highlighted, and doesn't block approval.
2. **Who makes a ruling?** Either a radiologist or a physicist. Both then have to approve the result.
3. **May a flagged value be approved anyway?** No. It has to be ruled on first.
4. **May a recipe have several changes under way?** No, just one, so that a review is never about
   settings that another change is replacing. A scanner that's out of service therefore holds up its
   recipe, until it's confirmed or the change is rejected.
5. **Does a service manager look after particular scanners?** No. Any of them may report any scanner.

## What must always hold
1. A value that a scanner can't support is flagged, and is never approved. No value is ever rounded.
2. A local variation is never overwritten without a ruling.
3. A change is complete only when every affected scanner's reported settings exactly match the
   approved ones.
4. Nothing is approved until both a radiologist and a physicist have approved the very settings that
   will be installed.
5. A recipe's settings change only when a change is completed, and then to just what was approved.
6. An increase in a scanner's exposure score is highlighted, however small it is.
7. The record of who did what to a change is never altered or lost.

## Other rules
- Everyone who's signed in may read everything. There's no patient data to keep apart.
- A person has one job, for good. Someone who changes jobs, or forgets their password, gets a new account.
- Accounts are disabled and never removed. What a disabled person has already signed still counts.
