# Notes

## Open questions about the spec
1. **Should a change that was approved before `master_exposure` existed be reviewed again, if it
   raises the master?** Its reviewers weren't shown that rise (rule 17). For now it stays approved,
   since saving a formula goes by what the change shows today, and it now shows the rise.

## What must always hold
1. A value that a scanner can't support is flagged, and is never approved. No value is ever rounded.
2. A local variation is never overwritten without a ruling.
3. A change is complete only when every affected scanner's reported settings exactly match the
   approved ones.
4. Nothing is approved until both a radiologist and a physicist have approved the very settings that
   will be installed.
5. A recipe's settings change only when a change is completed, and then to just what was approved.
6. An increase in a scanner's exposure score is highlighted, however small it is.
7. The record of who did what to a change is true, and is never altered or lost.
8. An admin who has been replaced can do nothing.
9. A scanner that gains a recipe is highlighted whenever its score is above the master's, by however
   little. That's the master before the change, or for a recipe's first version, the proposed one.
10. No new ruling leaves out a setting that neither the proposed master nor that scanner's earlier
    variations have.
11. Once an audit finds a mismatch, that scanner stays in doubt, and no change of that recipe
    completes, at least until a later audit or report of it matches exactly.
12. An audit highlights every score that's above the expected one, by however little.
13. An audit and all its effects are saved together or not at all, and it's never altered or lost.
14. A spot check's mismatches, wherever they're shown, are just the settings that were read and
    aren't as expected.
15. A spot check is highlighted whenever what was read puts the score above the expected one, by
    however little.
16. A rise in a master's score is highlighted, however small it is.
17. Once a formula is saved, no change stays approved if that formula finds an increase where its
    reviewers were shown none.
18. A setting that's found wrong stays on show until it's read again.

## Other rules
- Everyone who's signed in may read everything. There's no patient data to keep apart.
- A person has one job, for good. Someone who changes jobs, or forgets their password, gets a new account.
- Accounts are disabled and never removed. What a disabled person has already signed still counts.
- A start that adds a new admin disables every earlier one, before any request is answered, and
  leaves the staff alone. A start with no `ADMIN_NAME`, or with a name that anyone has, adds nobody
  and shuts nobody out. So if saved data has several admins, they all stay until the next handover.
- A recipe starts out empty, and applies only to the scanners that a change has added to it. It
  keeps the name and the formula's id that it was created with.
- A recipe has one change under way at a time, so that a review is never about settings that another
  change is replacing. A scanner that's out of service therefore holds up its recipe, until it's
  confirmed or the change is rejected.
- Either a radiologist or a physicist makes a ruling. Both then have to approve the result.
- A flagged value can't be approved anyway. It has to be ruled on first.
- Only a ruling makes a local variation. To ask for one, propose a change that alters nothing.
- A `leave_out` that would break rule 10 gets 422 `unknown_setting`, after `not_in_review` and
  `not_in_change`. Such a ruling or variation that's already saved stays, until `follow_master` ends
  it.
- A variation clashes whenever the master's value for that setting changes, even to the same value as
  the variation's. A dropped scanner's variations all clash, until they're ended by `follow_master`.
- A scanner is affected if it gains or loses the recipe, its settings would differ, or it's in doubt.
  If none is, a change is complete as soon as it's approved.
- Any service manager may report or audit any scanner.
- A report has to have just the approved settings, with none missing or extra. 120 matches 120.0 but
  not "120", and case matters. A dropped scanner is confirmed by empty settings, and so is one that
  leaves out every setting.
- A scanner's latest report is the one that counts, so a mismatch takes back an earlier match.
- Rulings and withdrawal are possible only in review. A reviewer can still reject an approved change.
- A ruling voids any approval so far. So do new limits that alter a change's flags, which also send
  an approved change back to review and discard its reports.
- An edited formula restarts a change that's in review. An approved change keeps the old one,
  unless the formula (see README.md) or new limits send it back. A `limits_changed` event then
  stands for the new formula too.
- If an approved change is rejected or sent back to review, its affected scanners are *in doubt*,
  since it may have been installed. So is one whose audit doesn't match. They stay so until a change
  of that recipe is completed, which has to confirm them, or an audit matches exactly while no
  change is open. One that was being added is dropped, unless it's added again.
- An audit may name only recipes that the scanner runs or is in doubt for, or all of it gets 422
  `not_in_recipe`. A scanner that's being added is in doubt from the change's approval.
- A full audit's reading is compared as a report is, with the *expected* settings: the approved ones
  if the recipe has an approved change, and otherwise those in force, or none. Limits play no part.
  It's scored by the recipe's present formula, even if an approved change keeps an older one.
- A *spot check* is an audit that compares only the settings that were read, which are at least one
  for each recipe, or all of it gets 400. One that isn't expected is a mismatch. In the score, each
  that wasn't read counts at its expected value. A change's report and history show just what was
  read.
- A spot check matches *exactly* only if it matches, its `not_read` is empty, and the scanner isn't
  suspected of having any other setting. Any other match neither confirms a scanner nor takes a
  confirmation back, and a change's earlier report stays on show. An exact match has the effects of
  a full audit, though it can't notice an extra setting that nobody knows of.
- A scanner is suspected of each unexpected setting that its audits have found, back to its last
  full one. It's also suspected of any that the recipe's latest changes removed, gave, ruled on or
  had reported for it, for as far back as each of them has or left it in doubt.
- In review, a mismatch that newly puts a scanner in doubt restarts the review. Any other reading
  leaves the change alone, and a match clears nothing.
- Once a change is approved, a mismatch or an exact match counts as the latest report of a scanner
  that it affects. Any other scanner becomes affected by a mismatch, which is its report, and the
  approvals stand.
- An audit adds one `audited` event to each change that it alters. Short of completing a change, it
  never alters a recipe's version, settings or variations.
- A physicist defines the exposure score, as a coefficient times a product of settings, each raised
  to a whole power. An exposure highlight doesn't block approval.
- The exposure trend is `unknown`, and highlighted, if the settings change and one that the formula
  uses isn't a number above 0. It's also `unknown` for a scanner in doubt, unless it's an increase or
  the scanner is dropped. One that leaves out every setting still has the recipe, so it's neither
  `new` nor `dropped`.
- A scanner that's gaining the recipe is compared with the master of rule 9, whose score under the
  change's formula is its `before`. It's an `increase` if its own is higher, `unknown` if its
  settings differ from that master's and either score can't be worked out, and otherwise `new`.
  Changes that have ended are shown that way too. Its `changes` still list every setting that it
  gets.
- Limits are facts, so they may be narrowed whatever is in force (but see the limits below). A
  setting that no longer fits is flagged on its recipe, and needs a ruling or a new value in its
  next change.
- A `PUT` checks its body, then how its id is spelled, and then the caller's job.
- Nothing is ever deleted. To retire a scanner or a recipe, drop the scanner from its recipes.

Three known limits:
- Any number of changes may be open at once. But if those on one scanner or formula come to over
  64 MiB, saving it can be refused until some have ended (README.md has sizes). An approved change
  then stays approved, though the scanner may no longer support it.
- An audit is one write, so it's refused whole if the recipes, changes and known mismatches that it
  alters come to over 64 MiB (README.md has sizes). It then has to be sent as several.
- A change may have any number of rulings, and one that's taken back is still listed. Each makes the
  change's later writes a little slower.
