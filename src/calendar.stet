import system
import time { Date }
import zone

// The date in the machine's own time zone.
pub fn today() -> Date { zone.local(system.time_zone()).to_local(Clock.now()).date }
