// A master recipe, and what each scanner runs of it.
import ./derivation { Variations }
import ./values { Name, Settings, Title }

// What a scanner was last confirmed to run.
pub data Installed { settings: Settings = Map(), variations: Variations = Map() }

// A recipe starts out empty, so that even its first settings go through the board.
pub data Recipe {
  name: Title,
  formula: Name,
  version: Int = 0,  // how many changes have been completed
  master: Settings = Map(),
  scanners: Map<Name, Installed> = Map(),

  // Scanners that may have been given a change that was approved and then rejected, or whose audit
  // didn't match. The next change has to confirm them, even if it wouldn't alter their settings.
  in_doubt: Set<Name> = Set(),
}
