// A digger and the chain behind it.
import shading { Vec2 }
import ../desert/dice
import ../desert/land
import ../desert/soil { Soil }
import ../rules/hex { Cell }
import ./chain { Chain }
import ./chart { Chart }
import ./colony { Colony }
import ./course { Course, Motive }
import ./hearing { Ear, Sound }
import ./paths { Survey }
import ./rat { RatId }
import ./sites

// The time it takes to gnaw a scoop out of loose sand.
const scoop_seconds: F32 = 1.1

// A haul of more than this many cells calls for a new vent.
const long_haul = 24

// A digger thumps about this often, and much more while it's answering someone.
const thump_seconds = 22.0
const reply_seconds = 6.0

// A new way through is a meeting if it saves this many steps.
const least_shortcut = 16

// A digger that has turned from its course looks for the next within this many steps.
const short_walk = 20

// A digger that can't think where to dig settles for any wall after this many seconds.
const patience: F32 = 0.5

// After a find, a digger tries this many branches before it gives the patch up.
const branches_per_find = 3

// `course` is none while the digger can't think where to dig. A digger `has_turned` if it has been
// drawn from its course since its last scoop. Nothing draws it away again until it has taken
// another, or it might never dig at all. `unanswered` is the loudest sound that has had to wait.
// A crew `has_broken_up` once its digger has set out for good, and its last scoop is dumped.
pub type Crew {
  pub readonly family: Size,
  pub readonly digger: RatId,
  pub readonly chain: Chain,
  pub readonly course: Course? = none,
  pub readonly last_find: Vec2 = Vec2.zero(),
  pub readonly has_broken_up: Bool = false,
  branches_left: Int = 0,
  next_thump: F64,
  ear: Ear,
  has_turned: Bool = false,
  unanswered: Sound? = none,
  seconds_wondering: F32 = 0,
}

// Forms a crew in a family's nest, if one of that family is idle to lead it.
pub fn Crew.new(family: Size, edit colony: Colony) -> Crew? {
  nest = colony.families[family].pantry()
  digger = try colony.hire(paths.survey(colony.burrow.earth, nest), :digging, of_family: family)
  next_thump = colony.burrow.time + colony.rng.float() * thump_seconds
  ear = Ear { at: colony.rats[digger].position(colony.burrow), time: colony.burrow.time }
  Crew { family, digger, chain: Chain.new(nest, edit colony), next_thump, ear }
}

pub fn Crew.position(self, colony: Colony) -> Vec2 { colony.rats[@digger].position(colony.burrow) }

pub fn Crew.step(edit self, edit colony: Colony, soil: Soil, seconds: F32) {
  @chain.step(@digger, edit colony)
  if not colony.rats[@digger].is_member() { return @wind_up(edit colony) }
  @listen(edit colony, soil)
  course = @course else return @wonder(edit colony, soil, seconds)
  colony.burrow.tread(course.face)
  if colony.burrow.earth.is_open(course.face) { return @turn_aside(edit colony, soil) }

  colony.rats[@digger].go_to(course.tip, colony.burrow)
  if not colony.rats[@digger].is_at(course.tip, colony.burrow) { return }
  colony.rats[@digger].facing = course.line.heading
  if colony.has_scoop(@digger) or colony.rats[@digger].act is not :nothing | :gnawing { return }
  if colony.burrow.time >= @next_thump { return @thump(edit colony) }
  @gnaw(course, edit colony, soil, seconds)
}

pub fn Crew.find_relief(edit self, edit colony: Colony) -> Bool { @chain.find_relief(edit colony) }

fn Crew.wind_up(edit self, edit colony: Colony) {
  @course = none
  if colony.has_scoop(@digger) {
    return colony.rats[@digger].go_to(@chain.route[0], colony.burrow)
  }

  if @chain.hands.any(id => colony.has_scoop(id)) { return }
  @chain.disband(edit colony)
  @has_broken_up = true
}

// ## Digging

fn Crew.gnaw(edit self, course: Course, edit colony: Colony, soil: Soil, seconds: F32) {
  colony.rats[@digger].begin(:gnawing, seconds * 1.5)
  vigor = colony.families[@family].feed_digger(seconds)
  effort = colony.burrow.effort_at(course.face, soil) * scoop_seconds
  if not colony.burrow.gnaw(@digger, course.face, seconds * vigor / effort) { return }
  colony.rats[@digger].begin(:gathering, 0.25)
  @has_turned = false
  if not colony.burrow.earth.is_open(course.face) { return }

  colony.burrow.tread(course.face)
  colony.families[@family].diggings.add(course.face)
  if not broke_through(course, edit colony) {
    if course.continued(colony.burrow, soil) is some(next) { return @follow(next, edit colony) }
    if course.has_arrived(colony.burrow) { colony.note(:fooled, colony.burrow.point(course.face)) }
  }

  @think_again(edit colony, soil)
}

// Whether the cell that has just been opened leads into some other tunnel.
fn broke_through(course: Course, edit colony: Colony) -> Bool {
  at = colony.burrow.point(course.face)
  var longest = 0
  for next in colony.burrow.open_neighbors(course.face) {
    around = paths.between(colony.burrow.earth, course.tip, next, avoiding: course.face) else {
      colony.note(:joined, at)
      return true
    }

    longest = max(longest, around.size)
  }

  if longest > least_shortcut { colony.note(:met, at) }
  longest > 4
}

// ## Signals

fn Crew.thump(edit self, edit colony: Colony) {
  colony.rats[@digger].begin(:thumping, 0.7)
  colony.note(:thumped, @position(colony))
  pause = if @course?.motive is some(:answer(_)) { reply_seconds } else { thump_seconds }
  @next_thump = colony.burrow.time + pause * (0.75 + colony.rng.float() / 2.0)
}

// How loud a sound has to be to draw a digger away from its work.
table attention_for(motive: Motive) -> F32 {
  :prospect  => 0.2
  :answer(_) => 0.5
  :search    => 0.45
  :vent      => 0.65
}

fn Crew.listen(edit self, edit colony: Colony, soil: Soil) {
  before = replace(edit @ear, Ear { at: @position(colony), time: colony.burrow.time })
  if not @has_turned and @unanswered.take() is some(sound) { @heed(sound, edit colony, soil) }
  for sound in hearing.sounds_between(before, @ear, colony.events) {
    @heed(sound, edit colony, soil)
  }
}

fn Crew.heed(edit self, sound: Sound, edit colony: Colony, soil: Soil) {
  survey = @survey(colony)
  if not hearing.seems_shortcut(sound.source, survey, colony.burrow) { return }

  // The farther off a sound is, the harder it is to place.
  error = dice.any_direction(edit colony.rng) * (land.distance(@ear.at, sound.source) * 0.06)
  target = sound.source + error

  // Another thump from much the same place only corrects the aim.
  if edit @course is some(course) and course.motive is :answer(earlier) {
    if land.distance(earlier, target) < 5 {
      course.motive = :answer(target)
      return
    }
  }

  if sound.loudness < attention_for(@course?.motive else :prospect) { return }
  if @has_turned {
    if sound.loudness >= (@unanswered?.loudness else 0) { @unanswered = sound }
    return
  }

  @follow(sites.answer(target, survey, colony.burrow, soil) else return, edit colony)
  colony.rats[@digger].begin(:listening, 0.8)
  @next_thump = colony.burrow.time
  @has_turned = true
}

// ## Deciding

fn Crew.survey(self, colony: Colony) -> Survey {
  paths.survey(colony.burrow.earth, colony.burrow.earth.bodies[@digger].cell)
}

// A tuber has been uncovered. The digger only knows of it if it's within reach, by an open tunnel.
pub fn Crew.feel_for(edit self, tuber: Cell, edit colony: Colony, soil: Soil) {
  if not colony.rats[@digger].is_member() { return }
  if colony.burrow.earth.is_in_reach(colony.burrow.earth.bodies[@digger].cell, tuber) {
    @strike(land.center_of(tuber), edit colony, soil)
  }
}

// The digger has broken into a tuber. It remembers where, and looks for more close by.
fn Crew.strike(edit self, find: Vec2, edit colony: Colony, soil: Soil) {
  colony.families[@family].remember(find)
  (@last_find, @branches_left) = (find, branches_per_find)
  if @has_turned { return }
  if (@course?.motive else :prospect) is :prospect | :search { @turn_aside(edit colony, soil) }
}

fn Crew.turn_aside(edit self, edit colony: Colony, soil: Soil) {
  @has_turned = true
  @think_again(edit colony, soil)
}

// In a desert that's riddled with tunnels, there may be no room for a proper one.
fn Crew.wonder(edit self, edit colony: Colony, soil: Soil, seconds: F32) {
  @seconds_wondering += seconds
  if @seconds_wondering < patience { return @think_again(edit colony, soil) }
  @follow(sites.nearest_wall(@survey(colony), colony.burrow, soil) else return, edit colony)
}

fn Crew.think_again(edit self, edit colony: Colony, soil: Soil) {
  @course = none
  if @next_course(edit colony, soil) is some(course) { @follow(course, edit colony) }
}

fn Crew.next_course(edit self, edit colony: Colony, soil: Soil) -> Course? {
  var survey = @survey(colony)
  chart = Chart.new(survey, colony.families)

  // It may have crossed the desert once already since its last scoop.
  if @has_turned { survey = survey.within(short_walk) }
  if @branches_left > 0 {
    @branches_left -= 1
    if sites.search(@last_find, survey, chart, colony.burrow, soil, edit colony.rng) is some(it) {
      return it
    }
  }

  if @chain.route.size > long_haul {
    if sites.vent(survey, chart, colony.burrow, soil, edit colony.rng) is some(it) { return it }
  }

  family = colony.families[@family]
  sites.prospect(survey, chart, colony.burrow, soil, family, edit colony.rng)
}

fn Crew.follow(edit self, course: Course, edit colony: Colony) {
  (@course, @seconds_wondering) = (course, 0)
  colony.burrow.tread(course.face)
  colony.burrow.mark_face(course.face, course.tip, course.line.point_in(course.face))
  @chain.plan(course.tip, edit colony)
}
