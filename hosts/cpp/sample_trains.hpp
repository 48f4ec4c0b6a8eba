// The trains of the tests and the timings. The planner has its own, so that it reads by itself.
#pragma once

#include "trackbed.hpp"

// Axles, axle load in kg, unsprung mass in kg, and speed in km/h.
inline constexpr trackbed::Train express = {40, 17'000, 1'800, 200};
inline constexpr trackbed::Train commuter = {16, 13'000, 1'500, 140};
inline constexpr trackbed::Train freight = {120, 22'500, 2'000, 90};
