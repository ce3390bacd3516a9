// The state of the interface. Every change to the plan goes through `change`, `merge`,
// `take_proposal` or `undo`.
import ./amounts { InvalidAmount }
import ./export { LastExport }
import ./field { Field }
import ./mergers { Merger }
import ./plan { Plan, known_cost }
import ./proposals { Answer }
import ./refusals { Refusal }
import ./storage { OwnVersions }

pub table Screen | key: Char | title: Str {
  markets        | '1'       | "Markets"
  prices         | '2'       | "Prices"
  sharing        | '3'       | "Sharing"
  mergers        | '4'       | "Mergers"
  best_plan      | '5'       | "Best plan"
}

pub data Prompt { field: Field, typed: Text, error: Text = "" }

// `move` asks where the selected market should go, and `row` is the destination that's selected.
pub type Dialog = prompt(Prompt) | move(row: Size)

// The search for the best plan, which runs in the background.
pub type Search = pending | found(Frozen<Answer>) | failed(reason: Text)

pub type App {
  pub readonly plan: Plan,
  earlier_plans: List<Frozen<Plan>> = [],
  // The search can be slow, so its answer is kept until the plan changes.
  found_mergers: Frozen<List<Merger>>? = none,
  pub readonly search: Search = :pending,
  pub readonly is_unsaved: Bool = false,
  // Whether plan.json has to exist at the end. It does if the run began with one, or has changed
  // the plan, even if that's been undone since.
  pub readonly needs_file: Bool,
  pub own_versions: OwnVersions,
  pub save_error: Text? = none,
  pub wants_export: Bool = false,
  last_export: LastExport = :absent,
  // This is kept, since finding it out means writing every sheet.
  pub readonly is_export_stale: Bool = false,
  pub screen: Screen = :markets,
  // The selected market's position in the plan, if that has any.
  pub market: Size = 0,
  pub column: Size = 0,
  pub other_market: Size = 0,
  pub merger_row: Size = 0,
  pub proposal_row: Size = 0,
  pub price_row: Size = 0,
  pub dialog: Dialog? = none,
  // Esc has just come, and may be the first half of Alt-Esc.
  pub is_escape_pending: Bool = false,
  // This is shown until the next key.
  pub notice: Text = "",
}
  claim if @found_mergers is some(found) {
    every merger in found.value { mergers.is_true_of(merger, @plan) }
  }

  claim if @search is :found(answer) { answer.plan == @plan }
  claim @is_export_stale == @last_export.is_stale(@plan)

  // A change waits to be saved until `mark_saved` is called.
  claim every method except [mark_saved] {
    if old @is_unsaved or @plan != old @plan { @is_unsaved }
  }

  claim every method {
    if old @needs_file or @plan != old @plan { @needs_file }
  }

// `loaded` is none if there's no plan.json yet.
pub fn App.new(take loaded: Plan?) -> App {
  claim result.needs_file == (loaded is not none)

  needs_file = loaded is not none
  plan = loaded else Plan.new()
  App { own_versions: OwnVersions.new(plan), needs_file, plan }
}

// Makes one step that can be undone. If `apply` fails, the plan stays as it was.
pub fn App.change<E>(edit self, apply: fn(edit Plan) fails E) {
  claim if fails { identical(self, old self) }
  claim if @plan != old @plan {
    identical(@earlier_plans, old @earlier_plans + [Frozen.of(old @plan)])
  }

  var changed = copy @plan
  apply(edit changed)
  @commit(changed)
}

pub fn App.merge(edit self, merger: Merger) {
  proved require mergers.is_true_of(merger, @plan)
  claim known_cost(@plan.builds()) == known_cost((old @plan).builds()) - merger.saving()

  var changed = copy @plan
  mergers.make(edit changed, merger)
  @commit(changed)
}

pub fn App.take_proposal(edit self, row: Size) {
  claim old @search is :found(answer) and @plan == answer.plan.regrouped(answer.rows[row].numbers)
  claim @plan.approvals == (old @plan).approvals

  :found(answer) = @search else panic("there are no rows until the search has ended")
  @commit(answer.plan.regrouped(answer.rows[row].numbers))
}

fn App.commit(edit self, take changed: Plan) {
  if changed == @plan { return }
  @earlier_plans.push(Frozen.of(@plan))
  @set_plan(changed)
}

pub fn App.undo(edit self) {
  claim if (old @earlier_plans).last() is some(latest) { identical(@plan, latest.value) }

  earlier = @earlier_plans.pop() else {
    @notice = "There's nothing to undo."
    return
  }

  @set_plan(earlier.value)
  @notice = "The last change is undone."
}

fn App.set_plan(edit self, take plan: Plan) {
  @plan = plan
  @found_mergers = none
  (@search, @proposal_row) = (:pending, 0)
  (@is_unsaved, @needs_file) = (true, true)
  @is_export_stale = @last_export.is_stale(@plan)
  @market = min(@market, max(@plan.markets.size - 1, 0))
}

pub fn App.suggestions(edit self) -> Frozen<List<Merger>> {
  claim every merger in result.value { mergers.is_true_of(merger, @plan) }

  found = @found_mergers else Frozen.of(mergers.suggest(@plan))
  @found_mergers = found
  found
}

// An answer for any other plan is ignored.
pub fn App.record_search(edit self, take search: Search) {
  if search is :found(answer) and answer.plan != @plan { return }
  @search = search
}

pub fn App.mark_saved(edit self) { (@is_unsaved, @save_error) = (false, none) }

pub fn App.set_last_export(edit self, take found: LastExport) {
  @last_export = found
  @is_export_stale = @last_export.is_stale(@plan)
}

pub fn App.ask(edit self, field: Field) {
  @dialog = :prompt(Prompt { field, typed: field.current_text(@plan) })
}

// This is what Esc does, whether or not a dialog is open.
pub fn App.cancel(edit self) { (@dialog, @notice) = (none, "") }

// What's refused stays in the prompt, to be corrected.
pub fn App.submit(edit self) {
  some(:prompt(prompt)) = @dialog.take() else panic("only a prompt can be submitted")
  @change((edit plan) => prompt.field.enter(edit plan, prompt.typed)) catch e {
    error: Text = match e {
      Refusal(refusal) => refusal.message()
      InvalidAmount(invalid) => invalid.message
    }

    @dialog = :prompt(Prompt { ..prompt, error })
    return
  }

  if prompt.field is :new_market {
    @market = @plan.markets.size - 1
    @ask(:volume(@market))
  }

  if prompt.field is :new_part(kind) { @ask(:price(kind, @plan.catalog.parts.at(kind).size - 1)) }
}
