// Checks that trains which differ only in length take little longer to forecast than trains that
// are alike. It compares processor times, so a slow or busy machine does no harm.
#include <cstdlib>
#include <ctime>
#include <iostream>

#include "rough_survey.hpp"
#include "trackbed.hpp"

using namespace trackbed;

static void check(bool holds, const char *problem) {
  if (!holds) throw std::logic_error(problem);
}

struct Timed {
  std::vector<Sleeper> profile;
  double seconds;
};

static Timed timed(const Track &track, const Plan &plan) {
  std::clock_t start = std::clock();
  Forecast forecast = track.forecast(plan);
  return {forecast.reports.back().profile, double(std::clock() - start) / CLOCKS_PER_SEC};
}

static void check_times(const Timed &alike, const Timed &different) {
  std::cout << alike.seconds << " s alike, " << different.seconds << " s different" << std::endl;
  check(different.seconds <= 3 * alike.seconds, "different lengths take too long");
}

static void a_year_of_a_hundred_lengths_on_ten_kilometers() {
  const Track track(rough_survey(16'666));
  Plan plan = {365, {}, {}, {dip_limit(8, 8'000, 120)}};
  plan.services.assign(100, {{120, 22'500, 2'000, 90}, 7});
  Timed alike = timed(track, plan);
  for (int i = 0; i < 100; i++) plan.services[i].train.axles = 21 + 2 * i;
  Timed different = timed(track, plan);

  check_times(alike, different);
  for (size_t at = 0; at < alike.profile.size(); at++) {
    int64_t apart = std::abs(different.profile[at].height - alike.profile[at].height);
    check(apart <= 200, "the same axles left different heights");
  }
}

int main() { a_year_of_a_hundred_lengths_on_ten_kilometers(); }
