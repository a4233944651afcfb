# Reviews

## 2027-01-07, after spot checks were added
**No bug found.**

Tried on the built server:
- 360,000 random steps beside a separate model written from NOTES.md, with 123,000 audits and spot
  checks, rulings, new limits and formulas, and restarts. They agreed. The model let the server hold
  back a spot check that read every expected setting. It checked that none confirmed a scanner, or
  cleared a doubt, while a setting that was found or approved earlier was unaccounted for.
- Odd numbers, text and query strings, and misspelled or repeated JSON fields.
- A stranger, the wrong job, repeats under one `Idempotency-Key`, and three handovers of the admin,
  two of them with over 120 people.
- Eight callers auditing one scanner, with the server killed five times. No answered audit was lost.
- The previous build's data, data behind a link, and a second server on the same data.
- A journal cut short. After a clean stop, the server refuses to start. After a crash, it logs that
  the end was torn, and starts without the audits that were cut off.
- 4,000 spot checks of 200 recipes. The next one cleared 200 doubts in 0.12 s, and the server took
  530 MB. README.md's walk-through also works as written.

### For the owner to decide
Each was seen, and each follows from NOTES.md or the ticket. In the examples, `head` has kvp 120,
mas 100 and kernel "soft" on scanner `a`.

1. **A spot check that matches usually has no effect, and its reply doesn't say so.** The ticket
   gives it the effects of any audit (NOTES.md's first question). Spot check `a` at mas 300, put it
   right, and spot check it at mas 100: `a` stays in doubt. Or approve a change that removes the
   kernel, and spot check kvp 120 and mas 100. The reply has no mismatch and an empty `not_read`,
   yet `a` stays unconfirmed. That's the safe side, but a service manager could leave thinking that
   the job is done.
2. **A spot check can complete a change without showing that the machine has nothing extra**
   (NOTES.md's second question). Approve adding a scanner to a recipe, and spot check each approved
   setting: the change is complete. A setting that's left over on the machine goes unnoticed, though
   a report or a full audit would have had to list it.
3. **A later spot check can take a known overdose out of view.** Spot check `a` at mas 300, and then
   at kvp 120 alone. Its `last_audit` is now the second, which says `same` and has no mismatch or
   increase. During an approved change, spot check mas 300 and then kernel "bone": the change shows
   only the kernel as wrong. `a` does stay in doubt, and mas 300 is still in the earlier audit.
4. **Narrower limits, or an audit's mismatches, can be too large to save.** With 60 approved changes
   of the largest size on one scanner, narrowing its limits got 413, and they stayed approved with a
   value that it no longer supports. A spot check with a mismatch in all 60 got 413 too, and nothing
   was recorded. One of 50 worked. An ordinary department is far below this.
5. **"In doubt" has two meanings once a change is approved.** Approve mas 90 for `head`. The recipe
   lists `a` as in doubt, but the change shows it with `is_in_doubt` false, and its trend is
   `decrease`, not `unknown`. The change leaves out the doubt that its own approval causes. That
   seems right for the trend, but NOTES.md doesn't make the exception.
