# Scanner Settings Change Board

A radiology department wants each kind of scan to be done in the same way on all of its scanners,
but the machines differ in what they can do. This HTTP service works out what a change to the
department's settings would mean for each scanner. It has two reviewers approve the result, and then
follows it until every machine is confirmed to match. It holds no patient information.

## How it works

A **recipe** is one kind of scan, such as a routine head scan. Its **master** is the department's
standard settings for it, such as a tube voltage (`kvp`) of 120 and a tube charge (`mas`) of 205.
Each scanner has **limits**, which are the values that it supports. A scanner runs the master,
except where it has a **variation**, which is an approved local exception for one setting. A
physicist's **formula** turns a recipe's settings into an **exposure score**.

Only a **change** alters those settings, and it has four steps:
1. A technologist proposes it. The reply has the settings that each scanner would run, and
   highlights any rise in a score. It also shows a **flag** on each value that a scanner can't
   support, and a **clash** wherever the master changes a setting that has a variation.
2. A radiologist or a physicist makes a **ruling** on each flag and clash, which says what that
   scanner is to run. The service never rounds a value or overwrites a variation by itself.
3. A radiologist and a physicist, who are the **reviewers**, each approve the result. They can't
   while it has a flag or a clash, but no exposure highlight stops them.
4. Service managers install it, and **report** each affected scanner's settings. When those all
   match exactly, the change is complete, and its settings are **in force**.

At any time, a service manager can **audit** a scanner, by entering what it really runs. A mismatch
puts the scanner **in doubt**, and no change of that recipe completes until it's found to match. A
**spot check** is an audit of just a few settings.

[NOTES.md](NOTES.md) lists what must always hold, and the finer rules.

## Running it

Build the server and start it:

    stet build
    ADMIN_NAME=boss ADMIN_PASSWORD='a long password' tmp/main

It listens on `HOST` (127.0.0.1) and `PORT` (8080), and saves its data in `DATA` (data/). The admin
is created on the first start, and only manages accounts. They choose each person's first password,
so they have to be trusted, and each person should replace theirs.

### A first change

With that new server running, paste this into bash in a second terminal. It needs curl 7.82 or
later. It adds a person in each job, a scanner and a formula, and takes a recipe through the board.

```sh
call() { curl -s -X "$2" "127.0.0.1:8080$3" -H "Authorization: Bearer $1" ${4:+--json "$4"}; echo; }
field() { grep -o "\"$1\":\"[^\"]*" | head -1 | cut -d'"' -f4; }
login() { curl -s 127.0.0.1:8080/login -d "name=$1&password=a+long+password" | field token; }
hire() {
  call "$boss" POST /people '{"name":"'$1'","job":"'$2'","password":"a long password"}' >/dev/null
  login $1
}
boss=$(login boss)
tess=$(hire tess technologist) rita=$(hire rita radiologist)
phil=$(hire phil physicist) sam=$(hire sam service_manager)

call $phil PUT /scanners/ct-1 '{"name":"Room 1",
  "limits":{"kvp":[80,100,120],"mas":{"min":10,"max":300,"step":10}}}'
call $phil PUT /formulas/ct '{"coefficient":0.001,"powers":{"kvp":2,"mas":1}}'
call $tess POST /recipes '{"id":"head","name":"Routine head","formula":"ct"}'
change=/changes/$(call $tess POST /recipes/head/changes \
  '{"reason":"first version","set":{"kvp":120,"mas":205},"add_scanners":["ct-1"]}' | field id)

call $rita GET $change  # mas 205 is flagged as between_steps
call $phil POST $change/rulings \
  '{"scanner":"ct-1","setting":"mas","decision":{"use_value":200},"reason":"it has steps of 10"}'
call $rita POST $change/approvals '{"revision":2}'
call $phil POST $change/approvals '{"revision":2}'
call $sam POST $change/reports '{"scanner":"ct-1","settings":{"kvp":120,"mas":200}}'  # complete
call $tess GET /recipes/head
```

The last reply shows `head` at version 1. Its master has mas 205, and `ct-1` runs mas 200 as a
variation.

### A first audit

Go on in the same terminal. One audit finds three times the approved mas, and a second finds it put
right:

```sh
call $sam POST /scanners/ct-1/audits '{"reason":"monthly","recipes":{"head":{"kvp":120,"mas":600}}}'
call $tess GET /scanners/ct-1/recipes  # head is in doubt, and should still have mas 200
call $sam POST /scanners/ct-1/audits '{"reason":"reset","recipes":{"head":{"kvp":120,"mas":200}}}'
```

The first reply has its `id`, `scanner`, `reason`, `signed` and `is_spot_check`, and:

```json
"findings": {"head": {
  "expected": {"kvp": 120, "mas": 200},
  "settings": {"kvp": 120, "mas": 600},
  "not_read": [],
  "mismatches": [{"setting": "mas", "approved": 200, "reported": 600}],
  "exposure": {"trend": "increase", "before": 2880, "after": 8640, "ratio": 3}}},
"highlights": {"mismatches": ["head"], "exposure_increases": ["head"], "exposure_unknown": [],
  "not_audited": [], "unsettled": []}
```

A spot check compares only the settings that were read, and scores the rest as expected:

```sh
call $sam POST /scanners/ct-1/audits \
  '{"reason":"weekly","is_spot_check":true,"recipes":{"head":{"mas":200}}}'
```

```json
"findings": {"head": {
  "expected": {"kvp": 120, "mas": 200},
  "settings": {"mas": 200},
  "not_read": ["kvp"],
  "mismatches": [],
  "exposure": {"trend": "same", "before": 2880, "after": 2880, "ratio": 1}}}
```

## The API

| Request | Who | Body |
|-|-|-|
| `POST /login` | anyone | `name`, `password` |
| `POST /logout` | signed in | |
| `POST /password` | signed in | `old_password`, `new_password` |
| `POST /people` | admin | `name`, `password`, `job` |
| `POST /people/:id/disable` | admin | |
| `PUT /scanners/:id` | physicist | `name`, `limits` |
| `PUT /formulas/:id` | physicist | `coefficient`, `powers` |
| `POST /recipes` | technologist | `id`, `name`, `formula` |
| `POST /recipes/:id/changes` | technologist | `reason`, and any of `set`, `remove`, `add_scanners`, `drop_scanners` |
| `POST /changes/:id/rulings` | radiologist, physicist | `scanner`, `setting`, `decision`, `reason` |
| `POST /changes/:id/approvals` | radiologist, physicist | `revision`, the one that they read |
| `POST /changes/:id/reject` | radiologist, physicist | `reason` |
| `POST /changes/:id/withdraw` | its proposer | `reason` |
| `POST /changes/:id/reports` | service manager | `scanner`, and all of its `settings` for the recipe |
| `POST /scanners/:id/audits` | service manager | `reason`, and `recipes`, which maps each one's id to all of its settings, or to at least one if `is_spot_check` is true |
| `GET /people`, `/scanners`, `/formulas`, `/recipes`, `/changes?recipe=&status=` | signed in | |
| `GET /scanners/:id`, `/formulas/:id`, `/recipes/:id`, `/changes/:id`, `/changes/:id/history` | signed in | |
| `GET /scanners/:id/recipes`, `/scanners/:id/audits`, `/audits/:id` | signed in | |
| `GET /healthz` | anyone | |

Lists have `items` and `next`, which you pass as `?from=`. A page of large items may end early.
Errors have `error` and `message`.

A write can be retried safely for a day under an `Idempotency-Key` header. The retry usually gets
the first reply again. But a retry of `POST /people`, or of a write whose reply was very large, gets
409 `already_done`, which means that the first one was saved.

### Values and limits

A setting's value is a number, a string or a boolean. A number has at most 9 digits before the point
and 6 after it, and any other is refused. Ids and settings' names use `a-z`, `0-9`, `_` and `-`. A
`PUT` with a badly formed id gets 400 `bad_request`, with `field` `id`.

A limit is a list of values, or a `min` and `max` with an optional `step` that counts from `min`. A
scanner doesn't support a setting that has no limit.

If a scanner stops supporting a value that's in force, the value is flagged on its recipe, in
`GET /recipes/:id`. It isn't flagged in that scanner's list of recipes or in its audits. So after
narrowing a scanner's limits, open each of the recipes that it runs.

### Changes

A change's status is `in_review`, `approved`, `complete`, `rejected` or `withdrawn`. It's *open*
while it has one of the first two. Its `revision` goes up whenever there's something new to review.

A ruling's decision is `"keep_local"`, `"follow_master"`, `{"use_value": 200}` or `"leave_out"`. The
last two make a variation. A setting can be left out only if it's in the proposed master, or the
scanner had a variation on it before the change.

A report that doesn't match still gets 200. It's saved, and shown with its `mismatches`.

### Exposure

The score is the formula's `coefficient` times up to 8 settings, each raised to a whole power from
-4 to 4. A change shows each scanner's score `before` and `after`, with their `ratio` and `trend`.
The trend is exact, and the numbers are rounded. A scanner that's gaining the recipe is compared
with the master.

A change's `master_exposure` compares the old master with the proposed one under the change's
formula, as for a scanner that isn't in doubt. A first version is `new`, with `before` and `ratio`
null. The highlight `master_exposure` is true just when that trend is `increase` or `unknown`.

### Saving a formula

Saving a formula restarts the reviews that used a different version of it. It sends one of its
approved changes back to review just when a scanner's trend, or the master's, would be:
- `increase`, where the change shows anything else, or
- `unknown`, where the change shows neither that nor `increase`.

The doubt that comes with the change's own approval doesn't count. A change that's sent back takes
the new formula, loses its approvals and reports, and gets one `formula_changed` event. Its affected
scanners stay in doubt. Any other approved change keeps its old formula, and is judged again at each
save.

### Audits and spot checks

An audit may name the recipes that the scanner runs or is in doubt for, and `not_audited` has those
that it left out. NOTES.md says what it does to an open change. Audits are listed newest first.

A spot check's mismatches have the same effects as any audit's. **But a match clears a doubt, or
confirms a scanner for a change, only if `not_read` is empty,** and there's no record of another
setting that should be gone, such as one that the change removes. Otherwise that takes a full audit
or a report.

So that such a match isn't taken for a finished job, every audit's highlights have `unsettled`.
That's the sorted recipes whose reading matches, but which leave the scanner in an approved change's
`unconfirmed`, or, where the recipe has no approved change, in doubt. It says how things stood just
after that audit, and never alters.

### A scanner's list of recipes

`GET /scanners/:id/recipes` lists the recipes that a scanner runs or is in doubt for, and any that
an open change is adding it to. Each has `recipe`, the `settings` in force, `is_in_doubt`,
`open_change` and `last_audit`. While a change awaits this scanner's matching report, `to_install`
has the approved settings.

Each also has `known_mismatches`, sorted by setting. For each setting whose latest reading was a
mismatch, that has its `setting`, `approved` and `reported`, as they were then. A spot check reads
only the settings that it names, and a full audit or a report replaces the whole list. A reading
counts whatever becomes of its change.

## Looking after it

### Handing over to a new admin

Restart with an `ADMIN_NAME` that nobody has had, and their `ADMIN_PASSWORD`. Every earlier admin is
then shut out for good, and the staff are left as they are. The new admin should:
1. Sign in, to be sure that it worked. If the name is taken, or the account can't be made (say the
   password is too short), the server still starts, and the old admin stays.
2. Check the list of people, `GET /people`, and disable any account that they can't vouch for. The
   old admin may have made one for themselves, or still know someone's first password.
3. Have the reviewers check the open changes for approvals by any account that was disabled, since
   those still count. `GET /changes?status=in_review` and `?status=approved` list the open changes,
   and a reviewer can reject either kind.

### Upgrading

A new build opens the data that an earlier one saved. Some things that it shows weren't always kept:
- `unsettled` is empty for an audit that was saved before that highlight existed.
- `known_mismatches` leaves out any reading that was saved before that list existed.

After upgrading from a build that had no `master_exposure`, have the reviewers look through the
approved changes once. A change that raises the master's score stays approved, though they weren't
shown that rise. Saving a formula won't send it back for that rise either, since it goes by what the
change shows today.

### How much it can hold

A recipe may have 100 settings, 100 scanners, and 100 variations on each. Saving a scanner or a
formula revises its open changes in one write, which has about a second and 64 MiB:

| Each open change has | It worked for | It was refused with 413 for |
|-|-|-|
| 20 scanners and 30 settings | 2,000, in 0.9 s | |
| 100 of each, with the longest names and values | 50, in 0.7 s | 60 |
| The same, and 100 new variations on each scanner | 4, in 0.6 s | 5 |

**An audit may have 200 recipes, with 200 settings each,** in a body of up to 8 MiB. With the
longest names and values, that takes 4.4 MB. It's one write too, which includes each recipe and
change that it alters. If those are too large, it's refused whole with 413, and can be sent as
several audits:

| Each recipe has an approved change with | An audit worked for | It was refused with 413 for |
|-|-|-|
| 20 scanners and 30 settings | 200, in 0.4 s | |
| 1 scanner and 100 settings, with the longest names and values | 200, in 0.5 s | |
| 100 of each, with the longest names and values | 50, in 0.9 s | 60 |

A spot check has the same limits, and takes about as long. Its write also includes each list of
known mismatches that it alters. With the longest names and values, 200 lists of 1,800 worked, and
200 of 2,000 got 413, though a full audit still went through.

After a very long run of mismatching spot checks, a matching one can get 422 `over_cpu`, since it
looks back through them all to the last full audit. With a mismatch in each of 200 recipes, it
worked after 1,000, in 0.6 s, and was refused after 2,000. That varies with the machine. A full
audit still works, and took 0.03 s.

Like everything else, audits are kept for good, in memory as well as on disk. **When memory is full,
writes get 507, and that includes a reviewer's rejection.** With `STET_MEMORY=600M`, it took 5,423
audits of 200 long settings to fill it. Retry keys use memory too: after 110,400 writes that had
them, the server held 3.2 GB.

## What's proved, checked and tested

The compiler has shown that what's *proved* holds for every input. What's *checked* is tested by the
server before it saves each write, and what's *only tested* has been tried on examples. To run the
proofs and the tests, use `stet prove --thorough` and `stet test --thorough --scripts`.

**Proved,** of the code that works out a change, where a *plan* is one scanner's part in it:
- **Plans.** A change has a plan for each scanner that runs the recipe, is in doubt or is being
  added. It starts from what the recipe says that scanner runs. It gives the scanner exactly the
  master's settings, except where a variation stands in. A dropped scanner gets none. The reviewers
  are shown those very settings.
- **Flags.** A value is flagged just when the limits that it was last checked against don't allow
  it. The highlight `flags` lists just the scanners that have one.
- **Clashes.** A variation clashes just when its scanner is dropped, or the master's value changes
  and nobody has ruled. The highlight `clashes` lists just the scanners that have one.
- **Rulings.** No variation is made, altered or lost without a ruling. A ruling is recorded as it
  was given, does just what it says, and alters no other ruling or scanner. A new one can leave out
  only a setting that's in the proposed master, or on which the scanner already had a variation.
- **Approval.** An approved change has both reviewers' approvals, and no clash or flag. A reviewer
  can approve only the latest revision. Altering a plan or the formula voids the approvals, unless
  it's only that an audit puts a scanner in doubt after both have approved.
- **Completion.** An approved change is completed just when every affected scanner's latest report
  equals its approved settings. That includes each one that's added or dropped. The recipe then gets
  just those settings.
- **Doubt.** Approval puts each affected scanner in doubt. If the change is then rejected, sent back
  to review or withdrawn, they stay in doubt.
- **Exposure.** A scanner is in `exposure_increases` just when its exact score rises under the
  change's formula, by however little. One that's gaining the recipe is compared with the old
  master, or in a first version, the proposed one. A scanner that's neither there nor dropped is in
  `exposure_unknown` just when its settings differ and a score can't be worked out, or it's in
  doubt. The doubt that comes with this change's approval doesn't count.
- **The master.** The highlight `master_exposure` is true just when the master's exact score rises,
  by however little, or its settings differ and a score can't be worked out. It's false for a first
  version.
- **Formulas.** When an approved change is given a formula, it goes back to review just when that
  finds an increase where the change shows none, or an unknown exposure where it shows neither. It
  then takes that formula, and its scanners stay in doubt.
- **Valid requests.** A proposal, ruling, approval, report, rejection or withdrawal is accepted just
  when the board's rules allow it. One that's refused leaves the change as it was.

**Proved,** of the code that works out an audit:
- **Findings.** An audit is accepted just when it names only recipes that it may. Each reading is
  recorded as it was given. `not_audited` has just the recipes that were left out, and `not_read`
  just the expected settings that a spot check left out.
- **Mismatches.** A finding, or a scanner's report in a change, shows the settings that were saved.
  Its `mismatches` are just those that aren't as expected, with both values. A spot check's are only
  ones that were read. An audit's highlight `mismatches` lists just the recipes that have one.
- **Exposure.** A recipe is in `exposure_increases` just when its exact score is above the expected
  one, by however little. It's in `exposure_unknown` just when it has a mismatch and a score can't
  be worked out. A spot check is scored with each unread setting at its expected value.
- **Known mismatches.** A spot check leaves those of the settings that it didn't read just as they
  were. Any other setting has one just when the reading isn't as expected, with both values.
- **Whether a reading counts.** It's judged to call for doubt just when it has a mismatch. It's
  never judged to confirm a scanner unless it has exactly the expected settings.
- **A mismatch during a change** leaves the scanner in doubt, and never completes the change. In
  review, it restarts the review just when the doubt is new. After approval, it becomes the
  scanner's report, and the approvals stand. No other scanner's plan or report is altered.
- **A match during a change** can alter it only after approval, as the report of an affected
  scanner, and only if every approved setting was read.

For those last three, acting on the judgment, by passing the reading to its change or setting the
recipe's doubt, isn't proved, but is checked on every write.

**It's only tested that a spot check can't confirm a scanner, or clear a doubt, while a setting that
should be gone may still be there,** as when a change removes the kernel.

None of those proofs rules out a panic, and those on scores rely on Stet's library for big integers.
They also don't cover the code that hands them the request, the recipe, the limits, the formula and
the expected settings, or that saves and sends the result. The lists below are about that code.

**Proved for every route,** by src/rules.stet, and checked on every write too:
- Only the admin adds a person, and their job never changes. Only a physicist edits limits and
  formulas, and a reviewer gives their own approval.
- Each edit of a change adds an event to its history, and every event names the caller.
- No event is ever altered or removed. No change is removed, and one that has ended is never edited.
- Only a service manager enters an audit, and it names them. None is ever altered or removed.

These rely on Stet's store, and on its sign-in to say who the caller is.

**Checked on every write,** by src/rules.stet, which refuses to save otherwise:
- A new event says just what was done, and is by someone whose job it is.
- A new change starts from its recipe as it is, and a recipe has only one open change.
- An open change is flagged by the scanners' present limits, and those allow every value of one
  that's being installed. A change in review has the present formula.
- Apart from an audited scanner's doubt, a recipe changes only as one of its changes ends, and it
  always takes that change's result. Its settings change only to what was approved and reported, and
  a variation only with a ruling. A scanner is in doubt after a change that may have reached it is
  stopped, and until it's confirmed or an audit has just the expected settings.
- An audit expects the approved settings, or else those in force. It's saved with the doubt or the
  report that each reading calls for, and an `audited` event is saved only with its audit. A spot
  check that matches is allowed to have no effect, and must have none if `not_read` isn't empty.

**Only tested:**
- That the routes pass on what was sent, and that a valid request gets through them and through the
  checks above. Reading numbers exactly, and refusing an empty spot check.
- Which recipes an audit may name, and that it's scored by the present formula.
- Whether a spot check that reads every expected setting confirms a scanner, or clears a doubt.
- That a saved formula is given to each of its approved changes, and to no others.
- That every audit and report updates `known_mismatches`, that nothing else does, and that a recipe
  stays on a scanner's list while it has any.
- Which recipes are `unsettled`.
- The rest of each reply. That includes copying an audit's highlights and `not_read` into it, and
  their order. It also includes each trend and rounded score, each clash's and flag's details, a
  change's highlights `unconfirmed` and `mismatches`, and a scanner's list of recipes.
- The rest of who may call each route, and shutting out a replaced admin.
- Surviving crashes and races.

src/model.tests compares random histories of two recipes with a model of the real machines. The
tests in src/scenes/ go through HTTP, with a file for each subject. So does src/main.tests, for the
admin's handover and for every route at once. The scripts in test/ send the largest change and the
largest audit to the built server.
