// Why the board turns a request down. A case's name is the error code that the client gets.
import error

pub table Refusal     | status: u16 | message: Literal {
  unknown_formula     | 422         | "there's no such formula"
  recipe_exists       | 409         | "that recipe already exists"
  change_under_way    | 409         | "this recipe already has a change under way"
  unknown_scanner     | 422         | "one of those scanners isn't registered"
  already_runs_recipe | 422         | "a scanner that's to be added already runs this recipe"
  not_in_recipe       | 422         | "a scanner that's to be dropped doesn't run this recipe"
  set_and_removed     | 422         | "a setting can't be both set and removed"
  unknown_setting     | 422         | "the recipe has no such setting"
  no_settings         | 422         | "a recipe needs at least one setting"
  too_many_settings   | 422         | "a recipe may have at most 100 settings"
  too_many_scanners   | 422         | "a change may involve at most 100 scanners"
  not_in_change       | 422         | "that scanner isn't part of this change"
  no_variation        | 422         | "that scanner has no local variation of that setting"
  too_many_variations | 422         | "a scanner may have at most 100 variations of a recipe"
  not_in_review       | 409         | "this change is no longer in review"
  stale_revision      | 409         | "that isn't this change's latest revision, so review it again"
  needs_rulings       | 409         | "this change has clashes or flags that need rulings"
  already_approved    | 409         | "someone in your job has already approved this revision"
  not_a_reviewer      | 403         | "only a radiologist or a physicist can approve a change"
  not_approved        | 409         | "settings are reported only while a change is approved and incomplete"
  not_affected        | 422         | "this change doesn't affect that scanner"
  already_ended       | 409         | "this change has already ended"
  not_the_proposer    | 403         | "only the person who proposed a change can withdraw it"
}

pub fn Refusal.to_error(self) -> error.Error { error.new(@status, "{@message}", code: "{self}") }
