// A digger and the chain behind it.
import shading { Vec2 }
import ../desert/soil { Soil }
import ../rules/hex { Cell }
import ./chain { Chain }
import ./colony { Colony }
import ./course { Course }
import ./paths
import ./rat { RatId }
import ./sites

// The time it takes to gnaw a scoop out of loose sand.
const scoop_seconds: F32 = 1.1

// A haul of more than this many cells calls for a new vent.
const long_haul = 24

// After a find, a digger tries this many branches before it gives the patch up.
const branches_per_find = 3

// `course` is none while the digger can't think where to dig.
pub type Crew {
  pub readonly digger: RatId,
  pub readonly chain: Chain,
  pub readonly course: Course? = none,
  last_find: Vec2 = Vec2.zero(),
  branches_left: Int = 0,
}

// Forms a crew in a nest, if there's anyone idle to lead it.
pub fn Crew.new(nest: Cell, edit colony: Colony) -> Crew? {
  digger = try colony.hire(paths.survey(colony.burrow.earth, nest), :digging)
  Crew { digger, chain: Chain.new(nest, colony) }
}

pub fn Crew.position(self, colony: Colony) -> Vec2 { colony.rats[@digger].position(colony.burrow) }

pub fn Crew.step(edit self, edit colony: Colony, soil: Soil, seconds: F32) {
  @chain.step(@digger, edit colony)
  course = @course else return @think_again(edit colony, soil)
  colony.burrow.tread(course.face)
  if colony.burrow.earth.is_open(course.face) { return @think_again(edit colony, soil) }

  colony.rats[@digger].go_to(course.tip, colony.burrow)
  if not colony.rats[@digger].is_at(course.tip, colony.burrow) { return }
  colony.rats[@digger].facing = course.line.heading
  if colony.has_scoop(@digger) or colony.rats[@digger].act is not :nothing | :gnawing { return }
  @gnaw(course, edit colony, soil, seconds)
}

fn Crew.gnaw(edit self, course: Course, edit colony: Colony, soil: Soil, seconds: F32) {
  colony.rats[@digger].begin(:gnawing, seconds * 1.5)
  effort = colony.burrow.effort_at(course.face, soil) * scoop_seconds
  if not colony.burrow.gnaw(@digger, course.face, seconds / effort) { return }
  colony.rats[@digger].begin(:gathering, 0.25)
  if not colony.burrow.earth.is_open(course.face) { return }

  colony.burrow.tread(course.face)
  next = if breakthrough(course, colony) { none } else { course.continued(colony.burrow, soil) }
  if next is some(onward) { @follow(onward, edit colony) } else { @think_again(edit colony, soil) }
}

// Whether the cell that has just been opened leads into some other tunnel.
fn breakthrough(course: Course, colony: Colony) -> Bool {
  colony.burrow.open_neighbors(course.face).any(next => {
    around = paths.between(colony.burrow.earth, course.tip, next, avoiding: course.face)
    (around?.size else hex.cell_count) > 4
  })
}

// The digger has broken into a tuber. It remembers where, and looks for more close by.
pub fn Crew.strike(edit self, find: Vec2, edit colony: Colony, soil: Soil) {
  colony.families[colony.rats[@digger].family].remember(find)
  (@last_find, @branches_left) = (find, branches_per_find)
  if @course?.motive != :vent { @think_again(edit colony, soil) }
}

fn Crew.think_again(edit self, edit colony: Colony, soil: Soil) {
  @course = none
  if @next_course(edit colony, soil) is some(course) { @follow(course, edit colony) }
}

fn Crew.next_course(edit self, edit colony: Colony, soil: Soil) -> Course? {
  survey = paths.survey(colony.burrow.earth, colony.burrow.earth.bodies[@digger].cell)
  if @branches_left > 0 {
    @branches_left -= 1
    if sites.search(@last_find, survey, colony.burrow, soil, edit colony.rng) is some(it) {
      return it
    }
  }

  if @chain.route.size > long_haul {
    if sites.vent(survey, colony.burrow, soil, edit colony.rng) is some(it) { return it }
  }

  finds = colony.families[colony.rats[@digger].family].finds
  sites.prospect(survey, colony.burrow, soil, finds, edit colony.rng)
}

fn Crew.follow(edit self, course: Course, edit colony: Colony) {
  @course = course
  colony.burrow.mark_face(course.face, course.tip, course.line.point_in(course.face))
  @chain.plan(course.tip, edit colony)
}
