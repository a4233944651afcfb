// What an audit's reading does to its recipe, which includes whether a spot check counts.
import ./audit { Audit, Finding }
import ./change { Change }
import ./history { Event }
import ./reading { Reading }
import ./standing { Standing }
import ./values { Name, Settings }

// While a change is open, it keeps the recipe's doubts, so `Change.audit` records the first two.
pub type Effect =
  | doubt         // a mismatch, which puts the scanner in doubt or keeps it so
  | confirmation  // a match that clears the doubt, or confirms the scanner for an approved change
  | unsettled     // a match that alters nothing, though the scanner needs another visit
  | nothing       // a match that alters nothing, and leaves nothing to do

// `standing` is from before the audit. `suspects` may be slow, so it's called only if it matters.
pub fn Effect.of(reading: Reading, standing: Standing, suspects: fn() -> Suspects) -> Effect {
  // No mismatch is passed over, and nothing is confirmed with an expected setting unread.
  claim (result is :doubt) == reading.contradicts(standing.expected())
  claim if result is :confirmation { reading.settings == standing.expected() }

  expected = standing.expected()
  if reading.contradicts(expected) { return :doubt }

  // A change in review has nothing to confirm yet, and keeps the doubt that it shows.
  can_be_confirmed = standing.is_in_doubt() and standing.open_change?.status != :in_review
  if can_be_confirmed and is_exact_match(reading, expected, suspects) { return :confirmation }
  if standing.needs_visit() { :unsettled } else { :nothing }
}

// Whether a reading shows that nothing is wrong. A spot check can't, if what's wrong may be a
// setting that it didn't read, whether that's an expected one or one that should be gone.
fn is_exact_match(reading: Reading, expected: Settings, suspects: fn() -> Suspects) -> Bool {
  reading.settings == expected
    and (not reading.is_spot_check or suspects().settings.all(name => reading.settings.has(name)))
}

// The settings that a scanner may have for a recipe, going by the record. It's given the scanner's
// audits of that recipe, and the recipe's changes, each from the newest back until it has enough.
pub type Suspects { scanner: Name, recipe: Name, settings: List<Name> = [] }

pub fn Suspects.new(scanner: Name, recipe: Name) -> Suspects { Suspects { scanner, recipe } }

// Adds the unexpected settings that an audit found. Returns whether the audit before it matters,
// which it doesn't once there's been a full one.
pub fn Suspects.add_audit(edit self, audit: Audit) -> Bool {
  // There may be years of spot checks, most of which matched.
  if audit.highlights.mismatches.has(@recipe) {
    Finding { expected, settings, .. } = audit.findings[@recipe]
    @settings += settings.keys().filter(setting => not expected.has(setting))
  }

  audit.is_spot_check
}

// Adds the settings that a change may have left on the scanner, if it has the scanner in doubt.
// Returns whether it does, since only then do its events and the change before it matter.
pub fn Suspects.add_change(edit self, change: Change) -> Bool {
  if not change.leaves_in_doubt(@scanner) { return false }
  @settings += change.plans[@scanner].settings_named()
  true
}

// Adds the settings of a report, which its change forgets once there's a later one.
pub fn Suspects.add_event(edit self, event: Event) {
  if event.act is :reported(reported) and reported.scanner == @scanner {
    @settings += reported.settings.keys()
  }
}
