// A guest with a cold: how a tickle builds, and how a sneeze throws them about.
import shading { Vec2, mix, sin, smoothstep, vec2 }
import ./bodies
import ./cast { Actor }
import ./faces { Expression }
import ./pigments { vermilion }
import ./rhythm { cycle, phase }
import ./routes { Stance }
import ./sketch { strokes_of }
import ./strokes { Paint, Stroke }

// This many grains of pollen bring on a sneeze.
pub const grains_to_sneeze = 14

// How long a guest rears back before a sneeze, in seconds.
const windup: F32 = 1.1

type Tickle = Int where 0 <= it <= grains_to_sneeze

// `your_tickle` is the part of `tickle` that's the person's doing, and breeze.stet says why that
// matters. `rearing` runs from 0 at ease to 1 on the brink of a sneeze.
pub type Guest {
  pub readonly actor: Actor,
  pub readonly tickle: Tickle = 0,
  pub readonly your_tickle: Tickle = 0,
  rearing: F32 = 0,
  pub readonly seconds_on_the_brink: F32 = 0,
  since_sneeze: F32 = 99,
  age: F64 = 0,
  puppet: Puppet,
}
  claim @your_tickle <= @tickle

// The parts are painted once, and then only moved. There's a face for each expression.
data Puppet { body: List<Stroke>, head: List<Stroke>, faces: List<List<Stroke>>, arm: List<Stroke> }

// None of them has breathed in any of your pollen since their last sneeze.
pub spec fn are_untouched(guests: [Guest]) -> Bool {
  every guest in guests { guest.your_tickle == 0 }
}

pub fn Guest.new(actor: Actor) -> Guest {
  claim result.your_tickle == 0

  puppet = Puppet {
    body: strokes_of((edit sketch) => bodies.paint_body(edit sketch, actor)),
    head: strokes_of((edit sketch) => faces.paint_head(edit sketch, actor.character)),
    faces: Expression.all.map(
      look => strokes_of((edit sketch) => faces.paint_expression(edit sketch, look))
    ),
    arm: strokes_of((edit sketch) => bodies.paint_arm(edit sketch, actor)),
  }

  Guest { actor, puppet }
}

// ## Sneezing

// Breathes in a grain, unless the nose is full or has only just been cleared. If a grain of yours
// fills the nose, or finds it full, the whole sneeze is yours.
pub fn Guest.inhale(edit self, is_yours: Bool = true) -> Bool {
  if @since_sneeze < 2 { return false }
  is_taken_in = @tickle < grains_to_sneeze
  if is_taken_in { @tickle += 1 }
  if is_yours {
    @your_tickle = if @tickle == grains_to_sneeze { @tickle } else { @your_tickle + 1 }
  }

  is_taken_in
}

// The breeze's part of the tickle passes.
pub fn Guest.shake_off_breeze(edit self) {
  proved require @your_tickle < @tickle

  (@tickle, @seconds_on_the_brink) = (@your_tickle, 0)
}

pub fn Guest.step(edit self, seconds: F32) {
  @age += seconds
  @since_sneeze += seconds
  limit = if @tickle == grains_to_sneeze { 1 } else { 0.4 * F32(@tickle) / grains_to_sneeze }
  @rearing = max(min(@rearing + seconds / windup, limit), @rearing - seconds / windup)
  @seconds_on_the_brink = if @is_on_the_brink() { @seconds_on_the_brink + seconds } else { 0 }
}

pub fn Guest.is_on_the_brink(self) -> Bool { @tickle == grains_to_sneeze and @rearing >= 1 }

pub fn Guest.sneeze(edit self) {
  proved require @tickle == grains_to_sneeze

  (@tickle, @your_tickle, @rearing, @since_sneeze) = (0, 0, 0, 0)
}

pub fn Guest.nose(self) -> Vec2 { @head().place(faces.nose) }

// ## Moving

// How far the guest is bent forward. It's negative as they rear back.
fn Guest.lean(self) -> F32 {
  breath = sin(phase(@age * 1.7 / @actor.character.scale)) * 0.06
  gasps = @rearing * (1 + sin(phase(@age * 13)) * 0.14)
  jolt = mix(-1, 1.9, smoothstep(0, 0.09, @since_sneeze)) * smoothstep(1.3, 0.3, @since_sneeze)
  breath - gasps + jolt
}

fn Guest.trunk(self) -> Stance { @actor.stance.jointed(Vec2.zero(), angle: @lean() * 0.1) }

fn Guest.head(self) -> Stance {
  scale: F32 = if @actor.character == :child { 1.3 } else { 1.05 }
  @trunk().jointed(bodies.neck(@actor.character.posture), angle: @lean() * 0.26, scale: scale)
}

// The handkerchief always comes up too late.
fn Guest.arm(self) -> Stance {
  raised = smoothstep(0.6, 1.1, @since_sneeze) * smoothstep(3.2, 2.5, @since_sneeze)
  angle = raised * (sin(phase(@age * 11)) * 0.07 - 1.1) - @rearing * 0.35
  @trunk().jointed(bodies.shoulder(@actor.character.posture), angle: angle)
}

fn Guest.expression(self) -> Expression {
  if @since_sneeze < 0.9 { return :sneezing }
  if @rearing > 0.25 { return :tickled }
  is_blinking = @since_sneeze < 3 or cycle(@age * 0.23 / @actor.character.scale) > 0.95
  if is_blinking { :blinking } else { :calm }
}

pub fn Guest.strokes(self) -> List<Stroke> {
  redness = Paint { color: vermilion, strength: F32(@tickle) / grains_to_sneeze, bleed: 1 }
  glow = Stroke.dab(faces.nose - vec2(1, 0), vec2(10, 0), 9, redness)
  strokes.placed(@puppet.body, @trunk())
    + strokes.placed(@puppet.head + @puppet.faces[Int(@expression())] + [glow], @head())
    + strokes.placed(@puppet.arm, @arm())
}
