#!/bin/sh
# A library for firmware in C is released, and carries an hour across a save and a restore.
set -eu
. test/caller.inc

new_caller
cat > src/logger.stet <<'END'
import station/particles { Averager, Beam, Minute, Settings }

const settings = Settings {
  beam: Beam { transit_ns: 6000, at_flow_ml_per_minute: 1200 },
  disqualifying_flags: particles.flow_fault,
  min_good_minutes: 45,
}

pub type Logger { averager: Averager<32, 168> }

export fn Logger.new() -> Logger { Logger { averager: Averager<32, 168>.new(settings) } }

// Returns true if the minute was accepted.
export fn Logger.add(edit self, start: Moment, count: u32) -> Bool {
  _ = @averager.add(Minute { start, counts: [count; 32], flow_ml_per_minute: 1200 }) catch _ {
    return false
  }

  true
}

export fn Logger.good_minutes(self) -> Int { @averager.current?.good_minutes else 0 }

// Returns the save's size, or 0 if it doesn't fit.
export fn Logger.save(edit self, edit area: [u8]) -> Int { @averager.save(edit area) catch _ { 0 } }

// Returns true if either area had a usable save.
export fn Logger.restore(edit self, first: [u8], second: [u8]) -> Bool {
  @averager = Averager<32, 168>.restore(first, second, settings).averager catch _ { return false }
  true
}
END
stet release src/logger.stet --lib c -o out

cat > firmware.c <<'END'
#include "logger.h"
#include <stdio.h>

int main(void) {
  static uint8_t area[65536];
  logger_Logger before, after;
  logger_Logger_new(&before);
  logger_Logger_new(&after);
  for (int minute = 0; minute < 30; minute++) logger_Logger_add(&before, minute * 60000000LL, 800);

  int size = logger_Logger_save(&before, (logger_MutableBytes){area, sizeof area});
  logger_Logger_restore(&after, (logger_Bytes){area, sizeof area}, (logger_Bytes){area, 0});
  printf("%d bytes, %d good minutes\n", size, (int)logger_Logger_good_minutes(&after));
}
END
cc -iquote out firmware.c out/logger_rt.c out/liblogger.a -pthread -lm -o firmware
expect_same "$(./firmware)" "352 bytes, 30 good minutes"
