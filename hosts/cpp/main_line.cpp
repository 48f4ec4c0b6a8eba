// Forecasts a long, rough and busy line with yearly tamping, checks the rules on what comes back,
// and says how long that took.
#include <chrono>
#include <cmath>
#include <iostream>
#include <random>

#include "trackbed.hpp"

using namespace trackbed;

static void check(bool holds, const char *problem) {
  if (!holds) throw std::logic_error(problem);
}

static std::vector<Sleeper> rough_survey(int64_t size) {
  std::mt19937 random(1);
  std::vector<Sleeper> survey;
  for (int64_t at = 0; at < size; at++) {
    int64_t waves = std::llround(1'500 * std::sin(at / 4.1) + 2'000 * std::sin(at / 9.7));
    int64_t height = 3'000 * at + waves + random() % 300;
    int64_t stiffness = (at % 1'700 < 12 ? 30'000 : 55'000) + random() % 10'000;
    survey.push_back(at % 5'000 < 4'950 ? on_stone(height, stiffness) : on_bridge(height, 200'000));
  }
  return survey;
}

static Plan busy_plan(int64_t size, int64_t years) {
  Plan plan;
  plan.days = 365 * years;
  plan.report_every = 365;
  plan.services = {{{40, 17'000, 1'800, 200}, 280},
                   {{16, 13'000, 1'500, 140}, 280},
                   {{120, 22'500, 2'000, 90}, 140}};
  plan.limits = {dip_limit(8, 8'000, 120), dip_limit(8, 16'000, 60), hump_limit(8, 10'000, 120),
                 gap_limit(4'000, 120)};
  for (int64_t year = 0; year < years; year++) {
    for (int64_t soft = 1'700; soft + 100 <= size; soft += 1'700) {
      plan.visits.push_back({365 * year + 365 * soft / size, {{soft - 100, soft + 100}, 30'000, 40}});
    }
  }
  return plan;
}

int main(int count, char **args) {
  if (count != 3) {
    std::cerr << "usage: main_line KILOMETERS YEARS\n";
    return 2;
  }

  auto survey = rough_survey(std::stoll(args[1]) * 10'000 / 6);
  Plan plan = busy_plan(survey.size(), std::stoll(args[2]));
  auto start = std::chrono::steady_clock::now();
  Forecast forecast = Track(survey).forecast(plan);
  std::chrono::duration<double> taken = std::chrono::steady_clock::now() - start;

  for (const Report &report : forecast.reports) {
    for (size_t at = 0; at < survey.size(); at++) {
      if (survey[at].is_on_bridge) {
        check(report.profile.at(at).height == survey[at].height, "a bridge moved");
      }
    }

    int64_t end = 0;
    for (const Restriction &restriction : report.restrictions) {
      check(end <= restriction.stretch.start, "two restrictions overlap");
      end = restriction.stretch.end;
    }
  }

  std::cout << survey.size() << " sleepers and " << plan.visits.size() << " visits end with "
            << forecast.reports.back().restrictions.size() << " restrictions, in " << taken.count()
            << " s\n";
}
