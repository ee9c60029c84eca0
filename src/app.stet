// The state of the interface, and what the tiler can do to it. It knows nothing about the screen.
import cores
import ./form { Form }
import ./geometry { Rect }
import ./job { Job }
import ./pattern { Pattern, Style }
import ./plan { Plan }
import ./room { Kind, Shape, too_far }
import ./sheet
import ./stock { Stock }
import ./suggest { Suggestion }
import ./viewport { Camera }

// How far an arrow key moves something.
pub table Step | mm: Int {
  fine         | 1
  medium       | 10
  coarse       | 100
}

pub table Screen | key: Char | title: Str {
  layout         | '1'       | "Layout"
  room           | '2'       | "Room"
  offcuts        | '3'       | "Offcuts"
  sheet          | '4'       | "Sheet"
}

pub type App {
  pub readonly job: Frozen<Job>,
  pub readonly step: Step = :medium,
  pub readonly screen: Screen = :layout,
  pub camera: Camera = Camera {},
  pub readonly shape_index: Size = 0,
  pub readonly stock_index: Size = 0,
  pub is_resizing: Bool = false,
  pub form: Form? = none,
  // The sheet's lines. They take a while to write, so they're only kept while they're on the
  // screen.
  pub readonly sheet: Frozen<List<Text>> = Frozen.of([]),
  pub prints_sheet: Bool = false,
  // While there are suggestions, the screen shows one of them in place of the job.
  pub readonly suggestions: List<Suggestion> = [],
  pub readonly previewed: Size = 0,
  // Says why the last key did nothing, if it didn't.
  pub notice: Text = "",
  // Says why the plan isn't saved, for as long as it isn't.
  pub save_problem: Text = "",
  past: List<Frozen<Plan>> = [],
}
  // No suggestion outlasts the plan that it was made for.
  claim every suggestion in @suggestions { suggestion.improves(@job) }

pub fn App.new(take plan: Plan) -> App { App { job: Frozen.of(Job(plan)) } }

// Every change goes through here, so that it can be undone, and the cuts are never out of date.
fn App.change(edit self, take plan: Plan) {
  claim @job.plan == old plan

  if plan == @job.plan { return }
  @past.push(Frozen.of(@job.plan))
  @lay_out(plan)
}

fn App.lay_out(edit self, take plan: Plan) {
  claim @job.plan == old plan

  @job = Frozen.of(Job(plan))
  @suggestions.clear()
  @shape_index = min(@shape_index, max(@job.plan.shapes.size - 1, 0))
  @stock_index = min(@stock_index, max(@job.stocks.size - 1, 0))
  @write_sheet()
}

fn App.write_sheet(edit self) {
  @sheet = Frozen.of(if @screen is :sheet { sheet.screen_rows(@job) } else { [] })
}

pub fn App.undo(edit self) {
  plan = @past.pop() else {
    @notice = "There's nothing to undo."
    return
  }

  @lay_out(plan)
}

pub fn App.change_step(edit self, by: Int) {
  if Step.all.get(Int(@step) + by) is some(step) { @step = step }
}

fn App.set_pattern(edit self, pattern: Pattern) { @change(Plan { ..@job.plan, pattern }) }

// Slides the pattern by one step.
pub fn App.slide(edit self, right: Int, down: Int) {
  pattern = @job.plan.pattern.slid(right * @step.mm, down * @step.mm) else {
    @notice = too_far
    return
  }

  @set_pattern(pattern)
}

pub fn App.turn(edit self) {
  @set_pattern(Pattern { ..@job.plan.pattern, is_turned: not @job.plan.pattern.is_turned })
}

pub fn App.next_style(edit self) {
  style = Style.all[(Int(@job.plan.pattern.style) + 1) % Style.all.size]
  @set_pattern(Pattern { ..@job.plan.pattern, style })
}

// The search can be long, so it runs on another thread, and is given up if the program is stopped.
pub fn App.suggest(edit self) {
  @suggestions = cores.compute(() => suggest.suggestions(@job)) else return
  @previewed = 0
  if @suggestions.is_empty() { @notice = "No better offset was found nearby." }
}

pub fn App.preview_next(edit self) {
  if not @suggestions.is_empty() { @previewed = (@previewed + 1) % @suggestions.size }
}

pub fn App.take_suggestion(edit self) {
  claim if (old @suggestions).get(old @previewed) is some(chosen) {
    @job.plan == chosen.job.plan and suggest.looks_better(@job, old @job)
  }

  chosen = @suggestions.get(@previewed) else return
  spec before = @job
  spec previewed = chosen.job
  @change(chosen.job.plan)
  proof suggest.looks_the_same_again(previewed, @job, before)
}

pub fn App.drop_suggestions(edit self) { @suggestions.clear() }

pub fn App.go_to(edit self, screen: Screen) {
  @screen = screen
  @write_sheet()
  @camera.recenter()
  @suggestions.clear()
}

// Returns none if nothing is drawn.
pub fn App.shape(self) -> Shape? { @job.plan.shapes.get(@shape_index) }

pub fn App.select_shape(edit self, by: Int) {
  count = @job.plan.shapes.size
  if count > 0 { @shape_index = (@shape_index + by).floor_mod(count) }
  @camera.recenter()
}

pub fn App.add_shape(edit self, kind: Kind) {
  var plan: Plan = @job.plan
  plan.shapes.push(room.new_shape(kind, plan.shapes))
  @change(plan)
  @shape_index = @job.plan.shapes.size - 1
  @camera.recenter()
}

pub fn App.remove_shape(edit self) {
  if @shape() is none { return }
  var plan: Plan = @job.plan
  _ = plan.shapes.remove(@shape_index)
  @change(plan)
}

fn App.set_shape(edit self, shape: Shape) {
  var plan: Plan = @job.plan
  plan.shapes[@shape_index] = shape
  @change(plan)
}

pub fn App.move_shape(edit self, right: Int, down: Int) {
  shape = @shape() else return
  @place_shape(shape.kind, shape.rect().moved(right * @step.mm, down * @step.mm))
}

// Moves the shape's right or bottom side by one step.
pub fn App.resize_shape(edit self, right: Int, down: Int) {
  shape = @shape() else return
  width = shape.width + right * @step.mm
  depth = shape.depth + down * @step.mm
  if min(width, depth) < 1 {
    @notice = "That would leave nothing of it."
  } else {
    @place_shape(shape.kind, Rect(shape.left, shape.top, width, depth))
  }
}

fn App.place_shape(edit self, kind: Kind, rect: Rect) {
  if Shape.from_rect(kind, rect) is some(shape) { @set_shape(shape) } else { @notice = too_far }
}

pub fn App.open_tiles_form(edit self) { @form = Form.for_tiles(@job.plan) }

pub fn App.open_shape_form(edit self) {
  if @shape() is some(shape) { @form = Form.for_shape(@shape_index, shape) }
}

// A form that's refused stays open, to be corrected.
pub fn App.submit_form(edit self) {
  edit form = @form else return
  plan = form.applied_to(@job.plan) catch refused {
    form.problem = refused.message
    return
  }

  @form = none
  @change(plan)
}

// Returns the sawn tile that's selected, or none if there's nothing to cut.
pub fn App.stock(self) -> Stock? { @job.stocks.get(@stock_index) }

pub fn App.select_stock(edit self, by: Int) {
  count = @job.stocks.size
  if count > 0 { @stock_index = (@stock_index + by).floor_mod(count) }
  @camera.recenter()
}

pub fn App.toggle_factory_edges(edit self) {
  var plan: Plan = @job.plan
  plan.saw.keeps_edges = not plan.saw.keeps_edges
  @change(plan)
}
