// Opens and shuts the doors on the stage.
import ../drawings/doors { Doors }
import ../rules/kitchen { Spot }

const wave_ms = 2000.0
const trial_ms = 2400.0

pub var are_open = false
pub var doors = Doors {}

pub fn toggle() { @are_open = not @are_open }

task run_wave {
  restart on @are_open

  target = if @are_open { 1.0 } else { 0.0 }
  if prefers_stillness() { @doors.wave = target }
  if @doors.wave == target { return }
  var last_frame = await Window.next_frame()
  while @doors.wave != target {
    now = await Window.next_frame()
    step = (now - last_frame) / wave_ms
    @doors.wave = (@doors.wave + if @are_open { step } else { -step }).clamp(0.0, 1.0)
    last_frame = now
  }
}

// Opens one cabinet, holds it there, and shuts it again.
pub action try_out(spot: Spot) {
  restart if running

  @doors = Doors { ..@doors, tried: spot, trial: 0.0 }
  start = await Window.next_frame()
  var part = 0.0
  while part < 1.0 {
    part = (await Window.next_frame() - start) / trial_ms
    @doors.trial = if prefers_stillness() { 1.0 } else { min(1.0, 4.0 * min(part, 1.0 - part)) }
  }

  @doors.tried = none
}

fn prefers_stillness() -> Bool { Window.matches_media("(prefers-reduced-motion: reduce)") }
