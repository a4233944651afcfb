# Notes

## What must always hold
1. A value that a scanner can't support is flagged, and is never approved. No value is ever rounded.
2. A local variation is never overwritten without a ruling.
3. A change is complete only when every affected scanner's reported settings exactly match the
   approved ones.
4. Nothing is approved until both a radiologist and a physicist have approved the very settings that
   will be installed.
5. A recipe's settings change only when a change is completed, and then to just what was approved.
6. A change highlights every rise in the master's exposure score or a scanner's, however small. A
   scanner that gains the recipe is compared with the master before the change, or for a recipe's
   first version, the proposed one.
7. Once a formula is saved, no change stays approved if that formula finds an increase where the
   change shows none.
8. No new ruling leaves out a setting that neither the proposed master nor that scanner's earlier
   variations have.
9. Once an audit finds a mismatch, that scanner stays in doubt, and no change of that recipe
   completes, at least until a later audit or report of it matches exactly.
10. An audit or a spot check is highlighted whenever what was read puts the score above the expected
    one, by however little.
11. A spot check's mismatches, wherever they're shown, are just the settings that were read and
    aren't as expected.
12. A setting that's found wrong stays on show until it's read again.
13. The record is true, and is never altered or lost. That's who did what to each change, and each
    audit, which is saved together with all its effects or not at all.
14. An admin who has been replaced can do nothing.

## Other rules
These are the ones that neither SPEC.md nor README.md gives.

### People and requests
- A person has one job, for good. Someone who changes jobs, or forgets their password, gets a new
  account.
- Accounts are disabled and never removed. What a disabled person has already signed still counts.
- A handover shuts the earlier admins out before any request is answered. A start with no
  `ADMIN_NAME`, or with a name that anyone has, adds nobody and shuts nobody out. So if saved data
  has several admins, they all stay until the next handover.
- Any service manager may report or audit any scanner.
- A `PUT` checks its body, then how its id is spelled, and then the caller's job.

### Recipes and scanners
- A recipe starts out empty, and applies only to the scanners that a change has added to it. It
  keeps the name and the formula's id that it was created with.
- A recipe has one change under way at a time, so that a review is never about settings that another
  change is replacing. A scanner that's out of service therefore holds up its recipe, until it's
  confirmed or the change is rejected.
- Limits are facts, so they may be narrowed whatever is in force. A setting that no longer fits
  needs a ruling or a new value in its recipe's next change.
- Nothing is ever deleted. To retire a scanner or a recipe, drop the scanner from its recipes.

### Review
- Only a ruling makes a local variation. To ask for one, propose a change that alters nothing.
- A variation clashes whenever the master's value for that setting changes, even to the same value
  as the variation's. A dropped scanner's variations all clash, until `follow_master` ends them.
- A `leave_out` that would break rule 8 gets 422 `unknown_setting`, after `not_in_review` and
  `not_in_change`. Such a ruling or variation that's already saved stays, until `follow_master` ends
  it.
- Rulings and withdrawal are possible only in review. A reviewer can still reject an approved
  change.
- A ruling voids any approval so far. So do new limits that alter a change's flags, which also send
  an approved change back to review and discard its reports. It then takes the present formula, and
  its `limits_changed` event stands for that too.

### Installation and doubt
- A scanner is affected if it gains or loses the recipe, its settings would differ, or it's in
  doubt. If none is, a change is complete as soon as it's approved.
- A report has to have just the approved settings, with none missing or extra. 120 matches 120.0 but
  not "120", and case matters. A dropped scanner is confirmed by empty settings, and so is one that
  leaves out every setting.
- A scanner's latest report is the one that counts, so a mismatch takes back an earlier match.
- Approval puts the affected scanners in doubt, and they stay so if the change is rejected or sent
  back to review, since it may have been installed. Any doubt lasts until a change of that recipe is
  completed, which has to confirm the scanner, or an audit matches exactly while no change is open.
  A scanner that was being added is dropped by the next change, unless it's added again.
- A change's `is_in_doubt` and trends leave out the doubt that its own approval causes, until it's
  sent back to review. The recipe's `in_doubt` and the scanner's list of recipes include that doubt.

### Exposure
- The trend is `unknown`, and highlighted, if the settings change and one that the formula uses
  isn't a number above 0. It's also `unknown` for a scanner in doubt, unless it's an increase or the
  scanner is dropped. One that leaves out every setting still has the recipe, so it's neither `new`
  nor `dropped`.
- For a scanner that's gaining the recipe, `before` is the score of rule 6's master under the
  change's formula. It's an `increase` if its own is higher, `unknown` if its settings differ from
  that master's and either score can't be worked out, and otherwise `new`.

### Audits
- An audit that names a recipe that it may not gets 422 `not_in_recipe`, and a spot check that reads
  nothing of a recipe gets 400. None of either is saved.
- A full audit's reading is compared as a report is, with the *expected* settings: the approved ones
  if the recipe has an approved change, and otherwise those in force, or none. Limits play no part.
  It's scored by the recipe's present formula, even if an approved change keeps an older one.
- In a spot check, a setting that's read and isn't expected is a mismatch. A change's report and
  history show just what was read.
- A spot check matches *exactly* only if it matches, its `not_read` is empty, and the scanner isn't
  suspected of having any other setting. An exact match has the effects of a full audit, though it
  can't notice an extra setting that nobody knows of. Any other match neither confirms a scanner nor
  takes a confirmation back, and a change's earlier report stays on show.
- A scanner is suspected of each unexpected setting that its audits have found, back to its last
  full one. It's also suspected of any that the recipe's latest changes removed, gave, ruled on or
  had reported for it, for as far back as each of them has or left it in doubt.
- In review, a mismatch that newly puts a scanner in doubt restarts the review. Any other reading
  leaves the change alone, and a match clears nothing.
- Once a change is approved, a mismatch or an exact match counts as the latest report of a scanner
  that it affects. Any other scanner becomes affected by a mismatch, which is its report, and the
  approvals stand.
- An audit adds one `audited` event to each change that it alters.

### Size
- Any number of changes may be open at once. But if those on one scanner or formula come to over
  64 MiB, saving it can be refused until some have ended. An approved change then stays approved,
  though the scanner may no longer support it.
- A change may have any number of rulings, and one that's taken back is still listed. Each makes the
  change's later writes a little slower.
