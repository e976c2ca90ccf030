// Reads times, and moves a scene's clock.
import time
import server/scenarios { kill, move_clock, start, wait }

pub fn moment(text: Str) -> Moment { time.parse(text) else panic("not a time") }

pub fn wait_until(at: Str) { wait(moment(at) - Clock.now()) }

// Time passes quickest while the server is off.
pub fn restart_at(at: Str) {
  kill()
  wait_until(at)
  start([])
}

// This can go back, so that a scene can begin on any date.
pub fn set_clock(at: Str) { move_clock(moment(at) - Clock.now()) }
