// The state of the interface, and what the tiler can do to it. It knows nothing about the screen.
import ./job { Job }
import ./pattern { Pattern, Style }
import ./plan { Plan }
import ./room { max_distance }
import ./suggest { Suggestion }

// How far an arrow key moves something.
pub table Step | mm: Int {
  fine         | 1
  medium       | 10
  coarse       | 100
}

pub type App {
  pub readonly job: Frozen<Job>,
  pub readonly step: Step = :medium,
  // While there are suggestions, the screen shows one of them in place of the job.
  pub readonly suggestions: List<Suggestion> = [],
  pub readonly previewed: Size = 0,
  // Says why the last key did nothing, if it didn't.
  pub notice: Text = "",
  past: List<Frozen<Plan>> = [],
}

pub fn App.new(take plan: Plan) -> App { App { job: Frozen.of(Job(plan)) } }

// Every change goes through here, so that it can be undone, and the cuts are never out of date.
fn App.change(edit self, take plan: Plan) {
  if plan == @job.plan { return }
  @past.push(Frozen.of(@job.plan))
  @lay_out(plan)
}

fn App.lay_out(edit self, take plan: Plan) {
  @job = Frozen.of(Job(plan))
  @suggestions.clear()
}

pub fn App.undo(edit self) {
  plan = @past.pop() else {
    @notice = "There's nothing to undo."
    return
  }

  @lay_out(plan)
}

pub fn App.change_step(edit self, by: Int) {
  if Step.all.get(Int(@step) + by) is some(step) { @step = step }
}

fn App.set_pattern(edit self, pattern: Pattern) { @change(Plan { ..@job.plan, pattern }) }

const too_far = "That would be over {max_distance} mm from the plan's origin."

// Slides the pattern by one step.
pub fn App.slide(edit self, right: Int, down: Int) {
  pattern = @job.plan.pattern.slid(right * @step.mm, down * @step.mm) else {
    @notice = too_far
    return
  }

  @set_pattern(pattern)
}

pub fn App.turn(edit self) {
  @set_pattern(Pattern { ..@job.plan.pattern, is_turned: not @job.plan.pattern.is_turned })
}

pub fn App.next_style(edit self) {
  style = Style.all[(Int(@job.plan.pattern.style) + 1) % Style.all.size]
  @set_pattern(Pattern { ..@job.plan.pattern, style })
}

pub fn App.suggest(edit self) {
  @suggestions = suggest.suggestions(@job)
  @previewed = 0
  if @suggestions.is_empty() { @notice = "No better offset was found nearby." }
}

pub fn App.preview_next(edit self) {
  if not @suggestions.is_empty() { @previewed = (@previewed + 1) % @suggestions.size }
}

pub fn App.take_suggestion(edit self) {
  if @suggestions.get(@previewed) is some(chosen) { @change(chosen.job.plan) }
}

pub fn App.drop_suggestions(edit self) { @suggestions.clear() }
