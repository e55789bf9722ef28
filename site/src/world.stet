// The whole painting, as it goes from moment to moment.
import shading { Vec2, vec2 }
import ./ambience
import ./breeze { Breeze }
import ./cast { Character }
import ./dice { Dice }
import ./flourish { Flourish }
import ./gap { Gap }
import ./guest { Guest, are_untouched }
import ./inn { Inn }
import ./learning { Learning }
import ./painter { Painter }
import ./plan { Plan }
import ./pollen { Pollen }
import ./scenery
import ./shapes { Shape }
import ./strokes { Stroke }
import ./tale { Tale, Thing }
import ./tanuki { Pose, Tanuki }

pub const steps_a_second = 60
pub const step_seconds = 1.0 / F64(steps_a_second)

const grains_in_puff = 24

// What the world has to tell the page.
pub type News =
  | opened
  | sneezed(Character, burst: Shape)
  | found_gap(Shape)
  | copied(Shape)
  | caught(Shape)
  | only_a_copy(Shape)
  | signed

// What the painter is busy with. The guests are painted one at a time.
type Stage = scenery | guest(Size) | tanuki | copies | signature

// `gaps` has the look of each of the tale's gaps, in the same order.
pub type World {
  pub readonly plan: Plan,
  pub readonly tale: Tale,
  pub readonly tanuki: Tanuki,
  pub readonly guests: List<Guest>,
  pub readonly painter: Painter,
  pub readonly learning: Learning = Learning(),
  stage: Stage = :scenery,
  seconds_open: F64 = 0,
  gaps: List<Gap> = [],
  pollen: Pollen = Pollen(),
  breeze: Breeze = Breeze(),
  flourishes: List<Flourish> = [],
  dice: Dice,
}
  // He's posed as the tale's disguise.
  claim is_pose_of(@tanuki.pose, @plan, @tale.disguise)
  // The time before he's painted doesn't count toward his settling.
  claim @stage is :copies | :signature or @tanuki.since_landing == 0
  // Each gap is made from the thing that he was there.
  claim @gaps.size == @tale.shed.size - @tale.painted
  claim every k in 0..@gaps.size {
    is_copy_of(@gaps[k].filling, @plan, @tale.shed[@tale.painted + k])
  }
  // There are no gaps until the inn is open, and then the painter works on the oldest.
  claim @stage is :copies | :signature or @gaps.is_empty()
  claim if @stage == :copies and not @painter.is_idle() {
    @gaps.size > 0 and @painter.is_copying(@gaps[0].filling)
  }
  // It isn't signed until it's furnished.
  claim if @stage == :signature { @tale.painted >= @tale.to_furnish }
  // Only a step can change him or the paint. Anything else, now or later, can at most startle him.
  claim every pub method except [step] {
    identical(@tale, old @tale)
      and identical(@plan, old @plan)
      and identical(@painter, old @painter)
      and @tanuki.is_at_most_startled(old @tanuki)
  }
  // Until you shed pollen, he never goes to a hideout while another place is still to be furnished.
  // breeze.stet tells how.
  claim every pub method except [shed_pollen, tap] {
    @is_left_to_the_breeze() or not (old self).is_left_to_the_breeze()
  }
  // Only a tap, a hint or a sneeze can change what he has learned, and each claims just how.
  claim every pub method except [tap, accuse, hint, step] { @learning == old @learning }

// None of your pollen is in the air or in a nose, and no sneeze has been wasted.
spec fn World.is_left_to_the_breeze(self) -> Bool {
  @pollen.has_none_of_yours() and are_untouched(@guests) and not @tale.last_sneeze_was_wasted()
}

// These are opaque to keep the prover out of the 72 drawings.
spec fn is_pose_of(pose: Pose, plan: Plan, thing: Thing) -> Bool {
  opaque

  pose.shows(plan.likeness(thing))
}

// Without this, the proof of a sneeze is at the limit of what the prover finds by itself.
proof fn is_posed(pose: Pose, plan: Plan, thing: Thing) {
  require pose.shows(plan.likeness(thing))
  claim is_pose_of(pose, plan, thing)
}

spec fn is_copy_of(work: [Stroke], plan: Plan, thing: Thing) -> Bool {
  opaque

  identical(work, plan.likeness(thing).strokes())
}

pub fn World.new(seed: Int) -> World {
  claim result.learning.is_fresh() and result.tanuki.pose.tuck.lessons == 0
  claim result.is_left_to_the_breeze()

  house = Inn(seed)
  plan = Plan(seed, house)
  tale = plan.begin_tale()
  tanuki = Tanuki(plan.likeness(tale.disguise))
  guests = cast.choose(seed, house).map(actor => Guest(actor))
  var painter = Painter()
  painter.begin(scenery.paint(seed, house), :dries, 9)
  World { plan, tale, tanuki, guests, painter, dice: Dice(seed, :weather) }
}

// ## What a person can do

pub fn World.shed_pollen(edit self, at: Vec2) { @pollen.shed_yours(edit @dice, at) }

pub fn World.call_breeze(edit self) { @breeze.rise() }

// A tap accuses whatever is there of being the tanuki. Anywhere else, it's a puff of pollen.
pub fn World.tap(edit self, at: Vec2, reach: F32 = 0) -> News? {
  claim @learning.follows_tap(old @learning, result is some(:caught(_)))

  if @accuse(at, reach: reach) is some(news) { return news }

  for _ in 0..grains_in_puff { @shed_pollen(at) }
  none
}

// A tap without the pollen. taps.stet says how near it has to be.
pub fn World.accuse(edit self, at: Vec2, reach: F32 = 0) -> News? {
  claim (result is some(:caught(_))) == (old self).is_caught_by(at, reach)
  claim @learning.follows_tap(old @learning, result is some(:caught(_)))

  thing = @plan.thing_at(at, @tale.copies())
  is_near_miss = thing is none and @tanuki.is_reached(at, reach)
  if @is_open() and (is_near_miss or @tanuki.is_touched(at)) {
    @tanuki.startle()
    @learning.note_find()
    @ring_him(flourish.usual_lifetime)
    return :caught(@tale.disguise.shape)
  }

  :only_a_copy((try thing).shape)
}

// A tap's `reach` counts only where it touches no copy.
pub spec fn World.is_caught_by(self, at: Vec2, reach: F32) -> Bool {
  is_on_a_copy = @plan.thing_at(at, @tale.copies()) is not none
  @is_open() and (@tanuki.is_touched(at) or (not is_on_a_copy and @tanuki.is_reached(at, reach)))
}

pub fn World.ring_him(edit self, seconds: F32) {
  place = @plan.place_of(@tale.disguise)
  @flourishes.push(flourish.ring(place.center(), place.radius() + 22, lifetime: seconds))
}

// Rings a wide patch of the paper that he's somewhere in, and makes him careless.
pub fn World.hint(edit self) {
  claim @learning.follows_hint(old @learning)

  @learning.note_hint()
  @tanuki.startle()
  @flourishes.push(flourish.ring(@tanuki.belly().center + @dice.offset(90, 90), 200))
}

// ## Time passing

// In a step that `is_hushed`, the breeze is still and everyone holds their sneezes in.
pub fn World.step(edit self, seconds: F32, is_hushed: Bool = false) -> List<News> {
  claim if is_hushed { not result.any(item => item is :sneezed(_, _)) }

  // He changes on every sneeze, and only then.
  claim if result.any(item => item is :sneezed(_, _)) {
    @tale.disguise.place != old @tale.disguise.place
      and @tale.disguise.shape != old @tale.disguise.shape
  } else {
    @tale.disguise == old @tale.disguise and identical(@tanuki.pose, old @tanuki.pose)
  }

  // Only a sneeze puts him in the air, and there's never more than one at a time.
  claim result.count(item => item is :sneezed(_, _)) <= 1
  claim if result.any(item => item is :sneezed(_, _)) {
    @tanuki.is_flying()
  } else {
    (old @tanuki).is_flying() or not @tanuki.is_flying()
  }

  // A guest holds it in until he has been on the ground for two seconds.
  claim if result.any(item => item is :sneezed(_, _)) {
    not (old @tanuki).is_flying() and old @tanuki.since_landing + seconds >= 2
  }

  // He's never blown away in the moment that he first appears.
  claim if result.any(item => item is :sneezed(_, _)) and seconds < 2 { (old self).is_open() }

  // The news names the shape that he left, and his new one is the size of that guest's sneeze.
  claim every item in result {
    if item is :sneezed(who, burst) {
      burst == old @tale.disguise.shape and @tale.suits_sneeze(old @tale, who.force)
    }
  }

  // Every sneeze that's reported is a guest's, and no guest sneezes unreported.
  claim Guest.sneeze.calls.size == result.count(item => item is :sneezed(_, _))

  // Once he has been painted, the inn stays open, and so he stays in the picture.
  claim if (old self).is_open() or result.has(:opened) { @is_open() }

  // What he has learned shows at a sneeze, and nothing is forgotten between them.
  claim if result.any(item => item is :sneezed(_, _)) {
    @learning.follows_sneeze(old @learning, @tanuki.pose.tuck.lessons)
  } else {
    @learning == old @learning
  }

  // He keeps the very same strokes.
  claim identical(@tanuki.coat, old @tanuki.coat)

  // The painter's list gains just the disguise that he has left, unless that was in a hideout.
  claim @tale.lists_what_he_left(old @tale)

  // Finished paint stays put, and so do the places.
  claim painter.only_adds(old @painter.finished, @painter.finished)
  claim identical(@plan, old @plan)
  claim @paints_just_the_next_copy(old self)

  prove if not @is_open() and seconds < 2 { @tanuki.since_landing + seconds < 2 }
  var news = List<News>()
  @paint(seconds, edit news)
  for edit mark in @flourishes { mark.step(seconds) }
  @flourishes.retain(mark => not mark.has_faded())

  present = @guests_present()
  for edit guest in @guests[..present] { guest.step(seconds) }
  @pollen.step(seconds, edit @guests[..present])
  if present == @guests.size and not is_hushed {
    @breeze.step(seconds, edit @dice, edit @pollen, @guests, @tale)
  }

  if not @is_open() { return news }

  @seconds_open += seconds
  @tanuki.step(seconds)
  breeze.spare_noses(edit @guests, @tale)

  // Anyone who needs to sneeze before he has settled has to hold it in.
  if not is_hushed and @tanuki.is_settled() and @next_to_sneeze() is some(k) {
    news.push(:sneezed(@guests[k].actor.character, @tale.disguise.shape))
    @sneeze(k)
  }

  news
}

// Whether everyone has been painted.
pub fn World.is_open(self) -> Bool { @stage is :copies | :signature }

// Whether all trace of the last sneeze has gone, and there's nothing in front of him.
pub fn World.is_calm(self) -> Bool {
  claim if result { not @tanuki.is_flying() and @tale.painted == @tale.shed.size }
  claim if result { @painter.is_idle() and @strokes_in_front().is_empty() }

  @tanuki.has_stopped_quivering()
    and @gaps.is_empty()
    and @painter.is_idle()
    and @strokes_in_front().is_empty()
}

fn World.guests_present(self) -> Size {
  match @stage {
    :scenery => 0
    :guest(k) => k
    else => @guests.size
  }
}

// Whoever has held it in longest goes first.
fn World.next_to_sneeze(self) -> Size? {
  longest = try @guests.map(guest => guest.seconds_on_the_brink).max()
  @guests.find_where(guest => guest.is_on_the_brink() and guest.seconds_on_the_brink == longest)
}

fn World.sneeze(edit self, guest: Size) {
  require guest < @guests.size
  proved require @is_open() and @guests[guest].is_on_the_brink()
  proved require breeze.may_sneeze(@guests[guest], @tale)
  claim @is_left_to_the_breeze() or not (old self).is_left_to_the_breeze()
  claim @guests[guest].tickle == 0 and Guest.sneeze.calls.size == 1
  claim @tale.suits_sneeze(old @tale, old @guests[guest].actor.character.force)
  claim @tale.disguise.place != old @tale.disguise.place
  claim @tale.disguise.shape != old @tale.disguise.shape
  claim @tanuki.is_flying() and identical(@tanuki.coat, old @tanuki.coat)
  claim @tale.lists_what_he_left(old @tale) and @tale.painted == old @tale.painted
  claim identical(@painter, old @painter) and identical(@plan, old @plan)
  claim @learning.follows_sneeze(old @learning, @tanuki.pose.tuck.lessons)

  (nose, force) = (@guests[guest].nose(), @guests[guest].actor.character.force)
  @guests[guest].sneeze()
  @flourishes.push(flourish.sneeze(nose, @guests[guest].actor.stance.facing, force))
  @pollen.blow_away(nose)
  @breeze.drop()
  lessons = @learning.note_sneeze()

  // The places are furnished in order, and only a hideout is left to chance.
  luck = if @tale.has_room_for(force) { 0 } else { @any_hideout() }
  if @tale.disguise.place < @tale.to_furnish { @gaps.push(gap_left_by(@plan, @tale.disguise)) }
  @tale.sneeze(force, luck: luck)

  away = (@tanuki.belly().center - nose).normalize_or_zero() - vec2(0, 0.4)
  gust = away * (50 + 45 * F32(Int(force)))
  @tanuki.blow_into(@plan.likeness(@tale.disguise), gust, lessons: lessons)
  proof is_posed(@tanuki.pose, @plan, @tale.disguise)
}

fn gap_left_by(plan: Plan, thing: Thing) -> Gap {
  claim is_copy_of(result.filling, plan, thing)

  Gap(plan.likeness(thing))
}

fn World.any_hideout(edit self) -> Size {
  @tale.to_furnish + @dice.below(@tale.roles.size - @tale.to_furnish)
}

// ## The painter's work

// When a copy is counted, the paper gains exactly the likeness of the oldest thing on the list.
// Between copies, it gains nothing.
spec fn World.paints_just_the_next_copy(self, before: World) -> Bool {
  (was, now) = (before.painter.finished, @painter.finished)
  if @tale.painted == before.tale.painted { return before.stage != :copies or now.size == was.size }
  @tale.painted == before.tale.painted + 1
    and was.size <= now.size
    and before.tale.shed.get(before.tale.painted) is some(thing)
    and is_copy_of(now[was.size..], before.plan, thing)
}

fn World.paint(edit self, seconds: F32, edit news: List<News>) {
  proved require news.is_empty()
  claim every item in news { item is not :sneezed(_, _) }
  claim if (old self).is_open() or news.has(:opened) { @is_open() }
  claim identical(@tanuki, old @tanuki) and @tale.disguise == old @tale.disguise
  claim @tale.shed == old @tale.shed and identical(@plan, old @plan)
  claim painter.only_adds(old @painter.finished, @painter.finished)
  claim @paints_just_the_next_copy(old self)
  claim @learning == old @learning

  if @painter.step(seconds) {
    match @stage {
      :scenery => @bring_in(0)
      :guest(k) => @bring_in(k + 1)
      :tanuki => {
        @stage = :copies
        news.push(:opened)
      }
      :copies => @finish_copy(edit news)
      :signature => news.push(:signed)
    }
  }

  // The painter lets the flock clear before looking at what it has left.
  is_clear = @gaps.size > 1 or not @tanuki.is_bursting()
  if @painter.is_idle() and is_clear and @tale.next_gap() is some(thing) {
    care = 2.6 + 0.9 * F32(Int(thing.shape.niche.force))
    @painter.begin(@gaps[0].filling, :dries_when_done, care)
    news.push(:found_gap(thing.shape))
  }
}

// Begins on a guest, or on the tanuki when there are no more.
fn World.bring_in(edit self, number: Size) {
  proved require not @is_open() and @gaps.is_empty()
  claim identical(self, World { ..old self, stage: @stage, painter: @painter })
  claim identical(@painter.finished, old @painter.finished)

  if @guests.get(number) is some(guest) {
    @stage = :guest(number)
    @painter.begin(guest.strokes(), :stays_wet, 0.55)
  } else {
    @stage = :tanuki
    @painter.begin(@tanuki.strokes(), :stays_wet, 1.5)
  }
}

fn World.finish_copy(edit self, edit news: List<News>) {
  proved require @painter.is_idle()

  thing = @tale.next_gap() else panic("the painter filled a gap that wasn't there")
  @tale.finish_copy()
  _ = @gaps.remove(0)
  news.push(:copied(thing.shape))
  if @tale.is_furnished() {
    @stage = :signature
    @painter.begin(scenery.signature(), :dries, 6)
  }
}

// ## Drawing

// All that isn't finished paint, from back to front.
pub fn World.moving_strokes(self) -> List<Stroke> {
  // All of him is drawn, and only a flourish, pollen or the brush can be in front of him.
  claim if @is_open() {
    spec start = result.size - @strokes_in_front().size - 3000
    start >= 0 and every k in 0..3000 { identical(result[start + k], @tanuki.strokes()[k]) }
  }

  var all = @strokes_behind()
  if @is_open() { all.append(@tanuki.strokes()) }
  all + @strokes_in_front()
}

fn World.strokes_behind(self) -> List<Stroke> {
  var all = @gaps.flat_map(gap => gap.blank) + @painter.wet()
  for guest in @guests[..@guests_present()] { all.append(guest.strokes()) }
  if @is_open() {
    all.append(ambience.steam(@seconds_open) + ambience.petals(@seconds_open))
  }

  all
}

fn World.strokes_in_front(self) -> List<Stroke> {
  @flourishes.flat_map(mark => mark.strokes()) + @pollen.strokes() + @painter.brush.strokes()
}
