// For the programs that check a forecast as they time it.
#pragma once

#include <stdexcept>

inline void check(bool holds, const char *problem) {
  if (!holds) throw std::logic_error(problem);
}
