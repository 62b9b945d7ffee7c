// The state of the stage.
import extra/gestures
import ./background { in_background }
import ./bill { Bill }
import ./design { Films }
import ./fan { Layer }
import ./geometry { Point, point }
import ./grip { Grip, Waypoint, angle_swept, hold_at }
import ./masks { Act }
import ./rig { Rig, stage_width, to_ticks }
import ./scene { Scene }
import ./secret { Expression }

const opening = Bill.act(:player)

// A glide covers about two thirds of its way in this many milliseconds.
const glide_time = 130.0
const held_glide_time = 45.0

// A flicked fan goes as far as the hand would have in this many milliseconds.
const coasting_time = 300.0

// Help comes a little at a time.
pub table Offer | label: Str {
  mark          | "Mark the pivot"
  pin           | "Pin it for me"
  find          | "Find a face for me"
  go_on         | "Next pair"
}

pub var playbill: List<Bill> = Act.all.map(act => Bill.act(act))
pub var bill = opening
pub var rig = Rig.apart(opening.secret())
pub var scene = Scene.of_rig(Rig.apart(opening.secret()))

// This is none while the fans are being woven.
pub var films: Frozen<Films>? = none

// A doubter can lift one fan off the stage, to see that the other has no face in it.
pub var lifted: Layer? = none

pub var is_pivot_marked = false
var found: List<(Bill, Expression)> = []
var grip: Grip? = none
var flick = gestures.Flick.new()

pub live is_held = @grip is not none
live goal = Scene.of_rig(@rig)

// A face has to be on the screen to count, so one that the fan only swept past doesn't.
pub live seen = if @scene.overlaps_like(@goal) and @films is not none and @lifted is none {
  @rig.showing()
} else {
  none
}

pub live sought = Expression.all.filter(expression => not @found.has((@bill, expression)))

pub live offer: Offer = if @sought.is_empty() {
  :go_on
} else if @rig.is_pinned() {
  :find
} else if @is_pivot_marked {
  :pin
} else {
  :mark
}

pub fn is_solved(pair: Bill) -> Bool { @found.count(find => find.0 == pair) == Expression.all.size }

pub fn present(next: Bill) {
  if next != @bill { @films = none }
  @bill = next
  @is_pivot_marked = false
  @lifted = none
  move_to(Rig.apart(next.secret()))
}

// Adds a pair to the playbill, in place of any that has the same title, and presents it.
pub fn premiere(next: Bill) {
  @playbill.retain(listed => listed.title() != next.title())
  @playbill.push(next)
  present(next)
}

pub fn start_over() {
  current = @bill
  @found.retain(find => find.0 != current)
  present(current)
}

pub fn help() {
  match @offer {
    :mark => @is_pivot_marked = true
    :pin => move_to(@rig.pinned())
    :find => show(@sought[0])
    :go_on => present(@playbill[((@playbill.find(@bill) else -1) + 1) % @playbill.size])
  }
}

pub fn show(expression: Expression) {
  @lifted = none
  move_to(@rig.aligned(expression))
}

pub fn lift(layer: Layer?) { @lifted = layer }

pub fn turn_to(degrees: Int) { move_to(@rig.turned(:front, F64(degrees) - @rig.turn())) }

// Any move but a drag's own ends the drag, which would otherwise undo it.
pub fn move_to(next: Rig) {
  @grip = none
  @rig = next.centered()
}

pub fn grab(event: PointerEvent) {
  if event.button != 0 or (@grip is some(grip) and grip.pointer != event.id) { return }
  hold = hold_at(@rig, on_stage(event), lifted: @lifted) else return
  @grip = Grip { pointer: event.id, hold, start: @rig, from: on_stage(event) }
  @flick = gestures.Flick.new()
}

pub fn drag(event: PointerEvent) {
  held = grip_of(event) else return
  (waypoint, moved) = (waypoint_at(event), held.moved_to(on_stage(event)))
  if edit @grip is some(grip) { grip.note(waypoint) }
  @rig = moved
  motion = gestures.Motion { x: event.x, y: event.y, dx: event.dx, dy: event.dy, pointer_count: 1 }
  @flick.add(motion, event.time_stamp)
}

pub fn let_go(event: PointerEvent) {
  held = grip_of(event) else return
  swing = if held.hold is :turn(_) { to_ticks(swing_after(event)) } else { 0 }
  move_to(@rig.flicked(held.flick_origin(waypoint_at(event)), swing))
}

pub fn lose_grip(event: PointerEvent) {
  if grip_of(event) is not none { move_to(@rig) }
}

fn grip_of(event: PointerEvent) -> Grip? {
  if @grip?.pointer == event.id { @grip } else { none }
}

fn waypoint_at(event: PointerEvent) -> Waypoint {
  Waypoint { turn: @rig.turn(), time: event.time_stamp }
}

fn swing_after(event: PointerEvent) -> F64 {
  (across, down) = @flick.speed(event.time_stamp) else return 0.0
  coast = point(across, down).times(coasting_time * dots_per_pixel(event))
  angle_swept(@rig.pivot(), on_stage(event), on_stage(event).plus(coast))
}

fn on_stage(event: PointerEvent) -> Point { point(event.x, event.y).times(dots_per_pixel(event)) }

fn dots_per_pixel(event: PointerEvent) -> F64 { F64(stage_width) / event.width }

task weave_films {
  restart on @bill

  wanted = @bill
  @films = Frozen.of(await in_background(() => wanted.design().films()))
}

task record_finds {
  restart on @seen

  if @seen is some(expression) and @sought.has(expression) { @found.push((@bill, expression)) }
}

task glide {
  run while @scene != @goal

  if Window.matches_media("(prefers-reduced-motion: reduce)") {
    @scene = @goal
    return
  }

  var last_frame: F64? = none
  loop {
    now = await Window.next_frame()
    elapsed = now - (last_frame else (now - 16.0))
    last_frame = now
    time = if @is_held { held_glide_time } else { glide_time }
    @scene = @scene.toward(@goal, 1.0 - (-elapsed / time).exp())
  }
}
