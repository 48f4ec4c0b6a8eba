// Checks that trains which differ only in length take little longer to forecast than trains that
// are alike. It compares one time with another, so a slow machine does no harm.
#include <algorithm>
#include <cmath>
#include <cstdlib>
#include <ctime>
#include <iostream>

#include "check.hpp"
#include "rough_survey.hpp"
#include "sample_trains.hpp"
#include "trackbed.hpp"

using namespace trackbed;

static double seconds_for(const Track &track, const Plan &plan) {
  std::clock_t start = std::clock();
  track.forecast(plan);
  return double(std::clock() - start) / CLOCKS_PER_SEC;
}

// A busy machine can stall any one run, so each plan is judged by its best of up to five.
static void check_times(const Track &track, const Plan &alike, const Plan &different) {
  double base = INFINITY, taken = INFINITY;
  for (int run = 0; run < 5; run++) {
    base = std::min(base, seconds_for(track, alike));
    taken = std::min(taken, seconds_for(track, different));
    if (taken <= 3 * base) break;
  }

  std::cout << base << " s alike, and " << taken << " s different" << std::endl;
  check(taken <= 3 * base, "different lengths take too long");
}

static void a_year_of_a_hundred_lengths_on_ten_kilometers() {
  const Track track(rough_survey(16'666));
  Plan alike = {365, {}, {}, {dip_limit(8, 8'000, 120)}};
  alike.services.assign(100, {freight, 7});
  Plan different = alike;
  for (int i = 0; i < 100; i++) different.services[i].train.axles = 21 + 2 * i;
  check_times(track, alike, different);

  auto expected = track.forecast(alike).reports.back().profile;
  auto found = track.forecast(different).reports.back().profile;
  for (size_t at = 0; at < found.size(); at++) {
    check(std::abs(found[at].height - expected[at].height) <= 200, "a height differs");
  }
}

// Runs about 100 trains a day on 500 sleepers, and repacks them all every `interval` days unless
// that's 0. A finer step gets fewer days, since it's slower.
static void compare_lengths(const std::vector<Sleeper> &survey, Train train, int64_t lengths,
                            int64_t step, int64_t interval) {
  Design design = ordinary_design();
  design.step = step;
  const Track track(survey, design);
  Plan plan = {7 + step, {}, {}, {dip_limit(8, 8'000, 120)}};
  for (int64_t day = 0; interval != 0 && day < plan.days; day += interval) {
    plan.visits.push_back({day, {{0, 500}, 30'000, 40}});
  }

  train.axles = lengths / 2 + 4;
  plan.services.assign(lengths, {train, 700 / lengths});
  Plan different = plan;
  for (int64_t i = 0; i < lengths; i++) different.services[i].train.axles = i + 4;

  std::cout << train.axle_load << " kg, " << lengths << " lengths, step " << step
            << ", repacked every " << interval << " days: ";
  check_times(track, plan, different);
}

int main() {
  auto rough = rough_survey(500);
  std::vector level(500, on_stone(0, 60'000));

  // Light and heavy trains, in a few lengths or hundreds, on firm and loose stone.
  for (Train train : {commuter, freight}) {
    for (int64_t lengths : {25, 99, 699}) {
      for (int64_t step : {0, 50, 500}) {
        for (int64_t interval : {0, 30, 3}) compare_lengths(rough, train, lengths, step, interval);
        compare_lengths(level, train, lengths, step, 30);
      }
    }
  }

  a_year_of_a_hundred_lengths_on_ten_kilometers();
}
