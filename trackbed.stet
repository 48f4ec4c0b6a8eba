// Wears a railway's vertical alignment train by train.

import ./forecast
import ./limits
import ./tamper { Repair }
import ./track
import ./wheels { Train }

// Does nothing, once its arguments have passed the test of their ranges. A call that's stopped
// loses the track that it edits, so C++ tries the arguments for `Track.run` here first.
export fn check_run(_train: Train, _times: Size) {}

// The same, for `Track.repair`.
export fn check_repair(_repair: Repair) {}
