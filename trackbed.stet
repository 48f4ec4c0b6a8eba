// Wears a railway's vertical alignment train by train.

import ./limits
import ./track
