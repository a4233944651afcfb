# Scanner Settings Change Board

An HTTP service that approves changes to a radiology department's master scan settings, and works
out what each scanner would actually run.

1. A **technologist** proposes a change to a recipe. The reply has each scanner's settings, and
   highlights *clashes* with local variations, *flags* on values that a scanner can't support, and
   increases in the exposure score.
2. A radiologist or a physicist makes a *ruling* on each clash and flag.
3. A **radiologist** and a **physicist** each approve the result.
4. **Service managers** report each affected scanner's settings. When they all match exactly, the
   change is complete and the recipe is updated.

## Running it

    stet build
    ADMIN_NAME=boss ADMIN_PASSWORD='a long password' tmp/main

It listens on `HOST` (127.0.0.1) and `PORT` (8080), and saves its data in `DATA` (data/). The admin
is created on the first start, and only manages accounts. They choose each person's first password,
so they have to be trusted, and each person should replace theirs.

This takes a first recipe through the board:

```sh
call() { curl -s -X "$2" "127.0.0.1:8080$3" -H "Authorization: Bearer $1" ${4:+--json "$4"}; echo; }
field() { grep -o "\"$1\":\"[^\"]*" | head -1 | cut -d'"' -f4; }
login() { curl -s 127.0.0.1:8080/login -d "name=$1&password=a+long+password" | field token; }
hire() {
  call "$boss" POST /people '{"name":"'$1'","job":"'$2'","password":"a long password"}' >/dev/null
  login $1
}
boss=$(login boss)
tess=$(hire tess technologist) rita=$(hire rita radiologist)
phil=$(hire phil physicist) sam=$(hire sam service_manager)

call $phil PUT /scanners/ct-1 '{"name":"Room 1",
  "limits":{"kvp":[80,100,120],"mas":{"min":10,"max":300,"step":10}}}'
call $phil PUT /formulas/ct '{"coefficient":0.001,"powers":{"kvp":2,"mas":1}}'
call $tess POST /recipes '{"id":"head","name":"Routine head","formula":"ct"}'
change=/changes/$(call $tess POST /recipes/head/changes \
  '{"reason":"first version","set":{"kvp":120,"mas":205},"add_scanners":["ct-1"]}' | field id)

call $rita GET $change  # mas 205 is flagged as between_steps
call $phil POST $change/rulings \
  '{"scanner":"ct-1","setting":"mas","decision":{"use_value":200},"reason":"it has steps of 10"}'
call $rita POST $change/approvals '{"revision":2}'
call $phil POST $change/approvals '{"revision":2}'
call $sam POST $change/reports '{"scanner":"ct-1","settings":{"kvp":120,"mas":200}}'  # complete
call $tess GET /recipes/head
```

## The API

| Request | Who | Body |
|-|-|-|
| `POST /login` | anyone | `name`, `password` |
| `POST /logout` | signed in | |
| `POST /password` | signed in | `old_password`, `new_password` |
| `POST /people` | admin | `name`, `password`, `job` |
| `POST /people/:id/disable` | admin | |
| `PUT /scanners/:id` | physicist | `name`, `limits` |
| `PUT /formulas/:id` | physicist | `coefficient`, `powers` |
| `POST /recipes` | technologist | `id`, `name`, `formula` |
| `POST /recipes/:id/changes` | technologist | `reason`, and any of `set`, `remove`, `add_scanners`, `drop_scanners` |
| `POST /changes/:id/rulings` | radiologist, physicist | `scanner`, `setting`, `decision`, `reason` |
| `POST /changes/:id/approvals` | radiologist, physicist | `revision`, the one that they read |
| `POST /changes/:id/reject` | radiologist, physicist | `reason` |
| `POST /changes/:id/withdraw` | its proposer | `reason` |
| `POST /changes/:id/reports` | service manager | `scanner`, and all of its `settings` for the recipe |
| `GET /people`, `/scanners`, `/formulas`, `/recipes`, `/changes?recipe=&status=` | signed in | |
| `GET /scanners/:id`, `/formulas/:id`, `/recipes/:id`, `/changes/:id`, `/changes/:id/history` | signed in | |
| `GET /healthz` | anyone | |

- **A value** is a number, a string or a boolean. A number has at most 9 digits before the point and
  6 after it, and any other is refused. Ids and settings' names use `a-z`, `0-9`, `_` and `-`.
- **A limit** is a list of values, or a `min` and `max` with an optional `step` that counts from
  `min`. A scanner doesn't support a setting that has no limit.
- **The exposure score** is the `coefficient` times up to 8 settings, each raised to a whole power
  from -4 to 4. Its `trend` is exact, and the scores that are shown are rounded.
- **A decision** is `"keep_local"`, `"follow_master"`, `{"use_value": 200}` or `"leave_out"`. The
  last two make a local variation.
- **A status** is `in_review`, `approved`, `complete`, `rejected` or `withdrawn`.
- **A report that doesn't match** gets 200 too. It's saved, and shown with its `mismatches`.
- Lists have `items` and `next`, which you pass as `?from=`. Errors have `error` and `message`. A
  write can be retried safely under an `Idempotency-Key` header.

A recipe may have 100 settings, 100 scanners, and 100 variations on each. Saving a scanner or a
formula revises its open changes in one write, which has about a second. That took 0.3 s for 500 open
changes of 20 scanners and 30 settings, and 1.1 s for 100 of the largest size.

## What's proved, checked and tested

**Proved,** of the code in src/board/ that makes the decisions:
- Each value that's worked out for a scanner is exactly the master's or a local variation's, and it's
  flagged just when the limits it was worked out under don't allow it.
- No change alters or loses a variation without a ruling on it. A variation that has no ruling is a
  clash if the master changes beneath it.
- A proposal gets a plan for every scanner that runs the recipe, starting from what it runs.
- An approved change has both reviewers' approvals, and no clash or flag. Altering a scanner's plan
  or the formula voids the approvals, and a reviewer can approve only the latest revision.
- An approved change is complete exactly when every affected scanner's latest report equals its
  approved settings. Applying it gives the recipe just those settings.

**Checked on every write,** by src/rules.stet, which refuses to save otherwise:
- The scanners' present limits allow every value of a change that's being installed.
- A recipe's settings change only as a change completes, to what was reported, and a variation only
  with a ruling.
- Only a physicist edits limits and formulas, and a reviewer gives their own approval.
- Each edit of a change adds to its history, which is never altered. An ended change is never edited.

**Only tested:** that each scanner is worked out from the right master and limits, the exposure score
and the highlights, reading numbers exactly, what each decision does, which scanners are left in
doubt, who may call each route, the JSON replies, and surviving crashes and races. src/model.tests
compares random histories with a model of the real machines.
