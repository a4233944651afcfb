# Reviews

## 2027-01-07, after spot checks were added
**No bug found.**

Tried on the built server:
- 360,000 random steps beside a separate model written from NOTES.md, with 123,000 audits and spot
  checks, rulings, new limits and formulas, and restarts. They agreed. The model let the server hold
  back a spot check that read every expected setting. It checked that none confirmed a scanner, or
  cleared a doubt, while a setting that was found or approved earlier was unaccounted for.
- Odd numbers, text and query strings, and misspelled or repeated JSON fields.
- A stranger, the wrong job, repeats under one `Idempotency-Key`, and three handovers of the admin,
  two of them with over 120 people.
- Eight callers auditing one scanner, with the server killed five times. No answered audit was lost.
- The previous build's data, data behind a link, and a second server on the same data.
- A journal cut short. After a clean stop, the server refuses to start. After a crash, it logs that
  the end was torn, and starts without the audits that were cut off.
- 4,000 spot checks of 200 recipes. The next one cleared 200 doubts in 0.12 s, and the server took
  530 MB. README.md's walk-through also works as written.

### For the owner to decide
Each was seen, and each follows from NOTES.md or the ticket. In the examples, `head` has kvp 120,
mas 100 and kernel "soft" on scanner `a`.

1. **A spot check that matches usually has no effect, and its reply doesn't say so.** The ticket
   gives it the effects of any audit (NOTES.md's first question). Spot check `a` at mas 300, put it
   right, and spot check it at mas 100: `a` stays in doubt. Or approve a change that removes the
   kernel, and spot check kvp 120 and mas 100. The reply has no mismatch and an empty `not_read`,
   yet `a` stays unconfirmed. That's the safe side, but a service manager could leave thinking that
   the job is done.
2. **A spot check can complete a change without showing that the machine has nothing extra**
   (NOTES.md's second question). Approve adding a scanner to a recipe, and spot check each approved
   setting: the change is complete. A setting that's left over on the machine goes unnoticed, though
   a report or a full audit would have had to list it.
3. **A later spot check can take a known overdose out of view.** Spot check `a` at mas 300, and then
   at kvp 120 alone. Its `last_audit` is now the second, which says `same` and has no mismatch or
   increase. During an approved change, spot check mas 300 and then kernel "bone": the change shows
   only the kernel as wrong. `a` does stay in doubt, and mas 300 is still in the earlier audit.
4. **Narrower limits, or an audit's mismatches, can be too large to save.** With 60 approved changes
   of the largest size on one scanner, narrowing its limits got 413, and they stayed approved with a
   value that it no longer supports. A spot check with a mismatch in all 60 got 413 too, and nothing
   was recorded. One of 50 worked. An ordinary department is far below this.
5. **"In doubt" has two meanings once a change is approved.** Approve mas 90 for `head`. The recipe
   lists `a` as in doubt, but the change shows it with `is_in_doubt` false, and its trend is
   `decrease`, not `unknown`. The change leaves out the doubt that its own approval causes. That
   seems right for the trend, but NOTES.md doesn't make the exception.

## 2027-01-07, a second review, of what the first left out
**No bug found.**

Tried on the built server:
- Data from the first finished build, and from the last one before audits, upgraded after a clean
  stop or a crash. In 15 random histories, of 5,699 changes in all, no upgrade altered a status,
  setting, ruling, report or event. Filtered lists, read an item or two at a time, missed nothing.
- 2,000 random formulas and changes beside exact fractions, with the largest and smallest numbers,
  and differences of a millionth. Every trend, score and ratio agreed.
- Odd limits, powers, decisions and people's names. Approvals that were half sent when the reviewer
  was disabled, logged out or changed their password all got 401. The passwords and tokens that
  were looked for weren't in the data or the log.
- Six callers taking 4,800 changes through 20 scanners, retrying under `Idempotency-Key`, with the
  server killed 12 times. None of the 110,400 writes was lost or done twice.
- Full memory, and a journal that couldn't grow. Writes got 507, and no answered audit was lost.
- Two of the largest changes in a row, each with 10,000 variations, and 20 reports at once. The
  completing report took 0.6 s at most. (A scratch build entered the rulings in bulk.)
- A scanner with 20,000 recipes, nearly all with an approved change. An audit took 0.03 s.

### For the owner to decide
Each was seen. The first five follow from NOTES.md. Unless it says otherwise, `head` has kvp 120,
mas 100 and kernel "soft" on scanners `a` and `b`, and the score is kvp times mas.

1. **Two changes can raise a scanner's score fivefold with no highlight.** Complete one that sets
   mas 500 and drops `a` and `b`. Then propose adding `a` back. Its trend is `new`, with `before`
   60000 and ratio 1, though it last ran 12000. Or raise the master while `a` and `b` keep a local
   mas 100, and later add `c`, which gets 500. None of those changes has an exposure highlight,
   since a rise in the master's own score isn't one. Should it be?
2. **Correcting a formula doesn't warn of an approved change that's now an increase.** Approve going
   from kvp 80 and mas 200 to kvp 120 and mas 100, and then correct kvp's power to 2. The score now
   rises from 1,280,000 to 1,440,000. The change still says `decrease`, and completes.
3. **Disabling a reviewer doesn't stop what they approved.** Approve mas 500, hand over to a new
   admin, and disable both reviewers. `to_install` still has mas 500, and the change completes.
   README.md's handover warns of accounts that the old admin made for themselves, but doesn't say to
   look through the open changes for their approvals.
4. **A retired recipe that's found on a machine can't be recorded.** Drop `a` from `head` and
   confirm it. An audit that later finds `head` on `a`, as after restoring the machine's backup,
   gets 422 `not_in_recipe`, and nothing is saved.
5. **A value in force that a scanner stops supporting is easy to miss.** With no change open, take
   kvp 120 out of `a`'s limits. `GET /recipes/head` flags it, but the reply to the new limits, the
   list of recipes and `a`'s own list don't, and an audit at kvp 120 has no highlight. To find such
   values, someone has to open every recipe.
6. **When memory is full, a reviewer can't reject an approved change.** With `STET_MEMORY=600M`, it
   took 5,423 audits of 200 long settings to fill it, and a rejection then got 507. Retry keys use
   memory too: after the 110,400 writes above, the server held 3.2 GB.
7. **A very long run of mismatches can get a matching spot check refused.** After 2,000 spot checks
   that each had a mismatch in 200 recipes, with no full audit between, one that read every setting
   correctly got 422 `over_cpu`. After 1,000, it worked in 0.6 s. README.md doesn't give this limit,
   but no real department is near it, and a full audit still went through, in 0.03 s.
