// Looks for better starting points near the present one.
import ./bands { Way }
import ./job { Job }
import ./layout
import ./pattern { Pattern }
import ./plan { Plan }
import ./slivers { Score }

// "Nearby" is up to half a tile each way, but no further than this.
const max_reach = 300

// How many of the nearest slides one way, and of the widest, are combined with those the other way.
const shortlist_size = 6

pub table Merit | title: Str {
  smallest_move | "smallest move"
  widest_cuts   | "widest cuts"
}

// `job` is the present one, with its pattern slid by `dx` and `dy`.
pub data Suggestion { merit: Merit, dx: Int, dy: Int, job: Frozen<Job> }

data Trial { dx: Int, dy: Int, pattern: Pattern, score: Score }

fn Trial.distance_squared(self) -> Int { @dx * @dx + @dy * @dy }

// No cut at all is better than any cut.
fn width_of(score: Score) -> Int { score.narrowest else Int.max_value() }

// Fewer slivers show, or as many do and the narrowest cut that shows is wider.
fn is_better(score: Score, than: Score) -> Bool {
  if score.slivers != than.slivers { return score.slivers < than.slivers }
  width_of(score) > width_of(than)
}

fn ranked(trials: [Trial], merit: Merit) -> List<Trial> {
  trials.sorted_by(trial => {
    width = if merit is :widest_cuts { width_of(trial.score) } else { 0 }
    (trial.score.slivers, -width, trial.distance_squared())
  })
}

// It's the same pattern in all but its starting point.
spec fn is_slid(pattern: Pattern, from: Pattern, dx: Int, dy: Int) -> Bool {
  pattern.start_x == from.start_x + dx
    and pattern.start_y == from.start_y + dy
    and pattern == Pattern { ..from, start_x: pattern.start_x, start_y: pattern.start_y }
}

fn try_slide(job: Job, dx: Int, dy: Int, only: Way? = none) -> Trial? {
  claim if result is some(trial) { is_slid(trial.pattern, job.plan.pattern, trial.dx, trial.dy) }

  pattern = try job.plan.pattern.slid(dx, dy)
  cuts = layout.find_cuts(job.site, pattern)
  Trial { dx, dy, pattern, score: slivers.score(cuts, job.site.fixtures, job.plan.min_width, only) }
}

fn reach_of(pattern: Pattern) -> Int { min((pattern.tile.length + pattern.grout) / 2, max_reach) }

// Tries every millimeter one way, with the other held at `held`.
fn sweep(job: Job, way: Way, held: Int, only: Way? = none) -> List<Trial> {
  claim every trial in result { is_slid(trial.pattern, job.plan.pattern, trial.dx, trial.dy) }

  reach = reach_of(job.plan.pattern)
  var trials = List<Trial>()
  for by in -reach..=reach {
    (dx, dy) = if way is :across { (by, held) } else { (held, by) }
    if try_slide(job, dx, dy, only) is some(trial) { trials.push(trial) }
  }

  trials
}

// Returns the best distances one way, with the other held at `held`. A sliver that only sliding the
// other way can mend is left out, since it would mask the rest.
fn shortlist(job: Job, way: Way, held: Int) -> Set<Int> {
  trials = sweep(job, way, held, only: way)
  var distances = Set.of([0])
  for merit in Merit.all {
    for trial in ranked(trials, merit).first_items(shortlist_size) {
      distances.add(if way is :across { trial.dx } else { trial.dy })
    }
  }

  distances
}

// Sliding across mostly changes the cuts at the side walls, and sliding down those at the others.
// So this searches each way by itself and combines the best, and then again from the best pair.
fn search(job: Job) -> List<Trial> {
  claim every trial in result { is_slid(trial.pattern, job.plan.pattern, trial.dx, trial.dy) }

  var trials = List<Trial>(), x = 0, y = 0
  for _ in 0..2 {
    down = shortlist(job, :down, x)
    for dx in shortlist(job, :across, y) {
      for dy in down {
        if try_slide(job, dx, dy) is some(trial) { trials.push(trial) }
      }
    }

    best = ranked(trials, :widest_cuts)[0]  // Staying put is always among them.
    (x, y) = (best.dx, best.dy)
  }

  // A slide one way can also change the slivers that are thin the other way, as by putting one
  // under the tub. The shortlists don't see that.
  for way in Way.all { trials.append(sweep(job, way, 0)) }
  trials
}

spec fn slivers_showing(job: Job) -> Int { job.verdicts.count(verdict => verdict is :sliver) }

spec fn shows_cut_under(job: Job, width: Int) -> Bool {
  any cut in job.layout.cuts { slivers.looks_thin(cut, job.site.fixtures, width) }
}

// What the tiler would see on the two floors. This mustn't use `is_better` or the scores, since
// it's here to catch a slip in them.
pub spec fn looks_better(job: Job, than: Job) -> Bool {
  opaque

  slivers_showing(job) < slivers_showing(than)
    or (slivers_showing(job) == slivers_showing(than) and any width: Int {
      shows_cut_under(than, width) and not shows_cut_under(job, width)
    })
}

pub spec fn Suggestion.improves(self, job: Job) -> Bool {
  is_slid(@job.plan.pattern, job.plan.pattern, @dx, @dy)
    and @job.plan == Plan { ..job.plan, pattern: @job.plan.pattern }
    and looks_better(@job, job)
}

proof fn a_better_score_looks_better(job: Job, than: Job) {
  claim if is_better(job.score, than.score) { looks_better(job, than) }

  width = width_of(job.score)
  prove slivers.is_under(than.score.narrowest, width) == shows_cut_under(than, width)
}

// A plan that's laid out again has the same cuts and verdicts.
pub proof fn looks_the_same_again(job: Job, again: Job, than: Job) {
  require again.plan == job.plan

  claim if looks_better(job, than) { looks_better(again, than) }

  prove again.layout == job.layout
  prove every index in 0..job.verdicts.size { again.verdicts[index] == job.verdicts[index] }
}

// Returns the offsets with the fewest slivers that were found, or none if nothing is better.
pub fn suggestions(job: Job) -> List<Suggestion> {
  claim every suggestion in result { suggestion.improves(job) }
  claim every suggestion in result { suggestion.job.score.slivers <= job.score.slivers }

  trials = search(job).filter(trial => is_better(trial.score, job.score))
  var found = List<Suggestion>()
  for merit in Merit.all {
    trial = ranked(trials, merit).first() else break
    if found.any(other => other.dx == trial.dx and other.dy == trial.dy) { continue }

    moved = Job(Plan { ..job.plan, pattern: trial.pattern })
    if moved.score != trial.score { panic("a trial is scored as its whole job is") }
    proof a_better_score_looks_better(moved, job)
    prove is_slid(trial.pattern, job.plan.pattern, trial.dx, trial.dy)
    found.push(Suggestion { merit, dx: trial.dx, dy: trial.dy, job: Frozen.of(moved) })
  }

  found
}
