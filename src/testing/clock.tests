// Moves a scene's clock.
import time
import server/scenarios { kill, start, wait }

// Time passes quickest while the server is off.
pub fn restart_at(at: Str) {
  kill()
  wait((time.parse(at) else panic("not a time")) - Clock.now())
  start([])
}
