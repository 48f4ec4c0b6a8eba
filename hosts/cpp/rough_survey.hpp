// The sample main line: a wavy gradient, with a soft spot every kilometer and a bridge every three.
#pragma once

#include <cmath>
#include <random>

#include "trackbed.hpp"

inline std::vector<trackbed::Sleeper> rough_survey(int64_t size) {
  using namespace trackbed;
  std::mt19937 random(1);
  std::vector<Sleeper> survey;
  for (int64_t at = 0; at < size; at++) {
    int64_t waves = std::llround(1'500 * std::sin(at / 4.1) + 2'000 * std::sin(at / 9.7));
    int64_t height = 3'000 * at + waves + random() % 300;
    int64_t stiffness = (at % 1'700 < 12 ? 30'000 : 55'000) + random() % 10'000;
    survey.push_back(at % 5'000 < 4'950 ? on_stone(height, stiffness) : on_bridge(height, 200'000));
  }
  return survey;
}
