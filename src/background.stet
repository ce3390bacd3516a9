// Searches for the best plan on another thread, so that keys and signals don't have to wait.
import cores
import tasks
import extra/term_ui as ui
import ./app { App, Search }
import ./plan { Plan }
import ./proposals

const poll_interval = 50ms
const request_changed = tasks.Notify.new()

// The plan that the screen is waiting on, and how far its search has got.
pub type Request { plan: Frozen<Plan>? = none, search: Search = :pending }

pub shared port Searcher = Request { ask, unanswered, answer, progress }

pub fn Request.new() -> Request { Request {} }

pub fn Request.ask(edit self, take plan: Frozen<Plan>?) {
  if plan == @plan { return }
  self = Request { plan }
  request_changed.wake_all()
}

pub fn Request.unanswered(self) -> Frozen<Plan>? {
  if @search is :pending { @plan } else { none }
}

pub fn Request.answer(edit self, plan: Frozen<Plan>, take search: Search) {
  if @plan == plan { @search = search }
}

pub fn Request.progress(self) -> Search { @search }

// The view calls this in every pass. The answer comes in on a timer, as an event of its own, so
// that it's drawn before any key can act on it.
pub fn keep_up(edit app: App) {
  if app.screen is not :best_plan or app.search is not :pending { return Searcher.ask(none) }

  Searcher.ask(Frozen.of(app.plan))
  if ui.every("search", poll_interval) { app.record_search(Searcher.progress()) }
}

// Runs beside the view until it's canceled.
pub fn serve() {
  while request_changed.wait_for_item(() => Searcher.unanswered()) is :ok(plan) {
    Searcher.answer(plan, tasks.cancel_on_wake(request_changed, () => search(plan)))
  }
}

// It's isolated, so that a panic can't end the program before its last save.
fn search(plan: Frozen<Plan>) -> Search {
  found = tasks.isolated(
    () => cores.compute(() => Frozen.of(proposals.find(plan.value)))
  ) catch stop {
    return if tasks.is_canceled() { :pending } else { :failed("{stop}") }
  }

  :found(found else return :pending)
}
