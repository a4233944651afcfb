import ./exposure { Formula }
import ./reading { Reading }
import ./samples {
  approved, audited, ct_formula, ct_limits, proposed, reported, ruling, settings, signed, value,
}
import ./staff { Job }

const why = Ended { reason: "as discussed" }

fn ruled(scanner: Name, setting: Name, decision: Decision) -> Act {
  :ruled(Ruled { scanner, setting, decision, reason: why.reason })
}

// Every kind of act on a change that exists, along with some that differ in one detail. Audits are
// tested apart, since one can have just the same effect as a report.
fn acts() -> List<(Act, Job)> {
  [
    (ruled("a", "kvp", :use_value(value("80"))), :physicist),
    (ruled("a", "kvp", :use_value(value("80"))), :radiologist),
    (ruled("a", "kvp", :use_value(value("120"))), :physicist),
    (ruled("a", "mas", :use_value(value("80"))), :physicist),
    (ruled("b", "kvp", :use_value(value("80"))), :physicist),
    (:approved, :radiologist),
    (:approved, :physicist),
    (reported("a", `{"kvp":100,"mas":200}`), :service_manager),
    (reported("a", `{"kvp":100,"mas":201}`), :service_manager),
    (reported("b", `{"kvp":100,"mas":200}`), :service_manager),
    (:rejected(why), :radiologist),
    (:withdrawn(why), :technologist),
    (:limits_changed(LimitsChanged { scanner: "a" }), :physicist),
    (:limits_changed(LimitsChanged { scanner: "b" }), :physicist),
    (:formula_changed, :physicist),
  ]
}

// Returns none if the act is refused, or alters nothing.
fn after(take change: Change, act: Act, job: Job) -> Change? {
  {
    match act {
      :proposed => return none
      :ruled(sent) => change.rule(
        sent.scanner,
        sent.setting,
        Ruling { ..ruling(sent.decision), ruled: signed(job) },
        ct_limits(),
      )
      :approved => change.approve(change.revision, signed(job))
      :reported(sent) =>
        change.report(sent.scanner, Reading { settings: sent.settings, signed: signed(job) })
      :audited(sent) => {
        reading = Reading { settings: sent.settings, signed: signed(job) }
        if not change.audit(sent.scanner, reading) { return none }
      }
      :rejected(_) => change.reject()
      :withdrawn(_) => change.withdraw(signed(job))
      :limits_changed(sent) => if not change.apply_limits(sent.scanner, Map()) { return none }
      :formula_changed => if not change.apply_formula(Formula { ..ct_formula(), powers: Map() }) {
        return none
      }
    }
  } catch _ {
    return none
  }

  change
}

fn event_for(act: Act, job: Job, now: Change) -> Event {
  Event { act, signed: signed(job), revision: now.revision, status: now.status }
}

fn starting_point() -> Change {
  var change = proposed(`{"kvp":100}`)
  approvers = each(0..=2)
  if approvers >= 1 { change.approve(1, signed(:radiologist)) }
  if approvers == 2 { change.approve(1, signed(:physicist)) }
  change
}

test "an event describes its own act, and no other" {
  was = starting_point()
  for (act, job) in acts() {
    now = after(was, act, job) else continue
    expect acts().filter(((said, by)) => event_for(said, by, now).describes(was, now))
      == [(copy act, job)]

    event = event_for(act, job, now)
    expect not Event { ..event, act: :proposed }.describes(was, now)
    expect not Event { ..event, revision: now.revision + 1 }.describes(was, now)
    expect not Event { ..event, status: :complete }.describes(was, now)
    expect not event.describes(none, now)
    expect act is :reported(_) or not event.describes(now, now)
  }
}

test "an audit's event describes its own reading, and no other act" {
  was = starting_point()
  act = audited("a", `{}`)
  now = after(was, act, :service_manager) else panic("the reading doesn't match")
  event = event_for(act, :service_manager, now)
  expect event.describes(was, now)
  expect not Event { ..event, act: audited("b", `{}`) }.describes(was, now)
  expect not Event { ..event, act: audited("a", `{"kvp":120,"mas":200}`) }.describes(was, now)
  for (other, job) in acts() {
    expect not event_for(other, job, now).describes(was, now)
    later = after(was, other, job) else continue
    expect not event_for(act, :service_manager, later).describes(was, later)
  }
}

test "a spot check that's a scanner's report can't be recorded as an ordinary one" {
  (was, found) = (approved(proposed(`{"kvp":100}`)), `{"mas":300}`)
  var now = copy was
  expect now.audit("a", samples.spot_check(found))
  expect event_for(audited("a", found), :service_manager, now).describes(was, now)
  expect not event_for(reported("a", found), :service_manager, now).describes(was, now)
}

test "a second ruling, approval, audit or report can't be slipped in under one event" {
  rule_a = (ruled("a", "kvp", :leave_out), Job.physicist)
  report_a = (reported("a", `{}`), Job.service_manager)
  audit_a = (audited("a", `{}`), Job.service_manager)
  new_formula = (Act.formula_changed, Job.physicist)
  reject = (Act.rejected(why), Job.physicist)
  ((hidden, hidden_job), (act, job)) = each(
    ((ruled("b", "kvp", :leave_out), Job.physicist), rule_a),
    ((ruled("a", "mas", :leave_out), Job.physicist), rule_a),
    (rule_a, new_formula),
    (new_formula, rule_a),
    ((Act.approved, Job.radiologist), (Act.approved, Job.physicist)),
    ((Act.approved, Job.physicist), reject),
    ((reported("b", `{}`), Job.service_manager), report_a),
    (report_a, reject),
    (audit_a, rule_a),
    (rule_a, audit_a),
    ((audited("b", `{}`), Job.service_manager), audit_a),
    ((reported("b", `{}`), Job.service_manager), audit_a),
  )
  in_review = proposed(`{"kvp":100}`)
  was = if hidden is :reported(_) { approved(in_review) } else { in_review }
  between = after(was, hidden, hidden_job) else panic("the first act is valid")
  now = after(between, act, job) else panic("the second act is valid")
  expect event_for(act, job, now).describes(between, now)
  expect not event_for(act, job, now).describes(was, now)
}

test "an act on one proposal can't stand for another" {
  other = after(proposed(`{"kvp":80}`), :approved, :physicist) else panic("it can be approved")
  expect not event_for(:approved, :physicist, other).describes(proposed(`{"kvp":100}`), other)
}

test "a change's first event is its proposal, by its proposer" {
  change = proposed(`{"kvp":100}`)
  expect event_for(:proposed, :technologist, change).describes(none, change)
  expect not event_for(:proposed, :physicist, change).describes(none, change)
  for (act, job) in acts() {
    later = after(change, act, job) else continue
    expect not event_for(:proposed, :technologist, later).describes(none, later)
  }
}
