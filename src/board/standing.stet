// Where one scanner stands on one recipe.
import ./change { Change, is_awaited }
import ./recipe { Recipe }
import ./values { Name, Settings }

// While a change is under way, it knows who's in doubt, and the recipe may be out of date.
pub data Standing { scanner: Name, recipe: read Recipe, open_change: read Change? }

// These are none if the scanner doesn't run the recipe.
pub fn Standing.in_force(self) -> read Settings? { @recipe.scanners.get(@scanner)?.settings }

pub fn Standing.is_in_doubt(self) -> Bool {
  match @open_change {
    some(change) => change.leaves_in_doubt(@scanner)
    none => @recipe.in_doubt.has(@scanner)
  }
}

pub fn Standing.is_auditable(self) -> Bool { @in_force() is not none or @is_in_doubt() }

// Whether the scanner runs the recipe, is in doubt for it, or is being added to it.
pub fn Standing.is_involved(self) -> Bool {
  @is_auditable() or (@open_change is some(change) and change.proposal.add_scanners.has(@scanner))
}

// Returns what the scanner should be found running.
pub fn Standing.expected(self) -> Settings {
  match @open_change {
    some(change) if change.status is :approved =>
      change.plans.get(@scanner)?.outcome.settings else Settings()
    else => @in_force() else Settings()
  }
}

// Returns the approved settings, while a change is waiting for the scanner's matching report.
pub fn Standing.to_install(self) -> read Settings? {
  change = try @open_change
  plan = try change.plans.get(@scanner)
  if change.status is :approved and is_awaited(plan, change.reports.get(@scanner)) {
    plan.outcome.settings
  } else {
    none
  }
}

// Whether a service manager still has to confirm the scanner. An approved change keeps even a
// confirmed one in doubt, so then what counts is whether it's still awaited.
pub fn Standing.needs_visit(self) -> Bool {
  if @open_change?.status == :approved { @to_install() is not none } else { @is_in_doubt() }
}
