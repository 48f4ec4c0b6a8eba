// Forecasts a long, rough and busy line with yearly tamping, checks the rules on what comes back,
// and says how long that took. Given a shift's length other than 0, it adds a shift every night.
// Given a clearance, it puts that on every row of the table.
#include <algorithm>
#include <chrono>
#include <iostream>

#include "check.hpp"
#include "rough_survey.hpp"
#include "sample_trains.hpp"
#include "trackbed.hpp"

using namespace trackbed;

static Plan busy_plan(int64_t size, int64_t years) {
  Plan plan;
  plan.days = 365 * years;
  plan.report_every = 365;
  plan.services = {{express, 280}, {commuter, 280}, {freight, 140}};
  plan.limits = {dip_limit(8, 8'000, 120), dip_limit(8, 16'000, 60), hump_limit(8, 10'000, 120),
                 gap_limit(4'000, 120), dip_limit(8, 2'700, 180), dip_limit(8, 2'900, 160)};
  for (int64_t year = 0; year < years; year++) {
    for (int64_t soft = 1'700; soft + 100 <= size; soft += 1'700) {
      plan.visits.push_back({365 * year + 365 * soft / size, {{soft - 100, soft + 100}, 30'000, 40}});
    }
  }
  return plan;
}

static void check_movement(const Plan &plan, const Report &earlier, const Report &later) {
  check(later.profile.size() == earlier.profile.size(), "the track changed its length");
  std::vector<int64_t> allowed_lift(later.profile.size());
  for (auto [day, repair] : plan.visits) {
    if (day < earlier.days || day >= later.days) continue;
    for (int64_t at = repair.stretch.start; at < repair.stretch.end; at++) {
      allowed_lift[at] += repair.lift_limit;
    }
  }

  for (size_t at = 0; at < later.profile.size(); at++) {
    const Sleeper &before = earlier.profile[at], &after = later.profile[at];
    check(!before.is_on_bridge || after.height == before.height, "a bridge moved");
    check(after.height <= before.height + allowed_lift[at], "the rail rose too far");
    check(after.stiffness == before.stiffness, "the ground changed");
  }
}

constexpr int64_t unrestricted = INT64_MAX;

static bool is_found(const Limit &limit, const std::vector<Sleeper> &profile, int64_t at) {
  auto dip = [&](int64_t reach) {
    int64_t span = std::min({reach, at, int64_t(profile.size()) - 1 - at});
    return (profile[at - span].height + profile[at + span].height) / 2.0 - profile[at].height;
  };

  auto [defect, size, speed] = limit;
  double found = defect.kind == trackbed_Defect_dip    ? dip(defect.dip)
                 : defect.kind == trackbed_Defect_hump ? -dip(defect.hump)
                                                       : profile[at].gap;
  return found >= size;
}

static int64_t lowest_speed(const Plan &plan, const std::vector<Sleeper> &profile, int64_t at) {
  int64_t lowest = unrestricted;
  for (const Limit &limit : plan.limits) {
    int64_t last = std::min<int64_t>(at + limit.clearance, profile.size() - 1);
    for (int64_t near = std::max<int64_t>(at - limit.clearance, 0); near <= last; near++) {
      if (is_found(limit, profile, near)) lowest = std::min(lowest, limit.speed);
    }
  }
  return lowest;
}

static void check_restrictions(const Plan &plan, const Report &report) {
  std::vector<int64_t> speeds(report.profile.size(), unrestricted);
  int64_t end = 0;
  for (auto [stretch, speed] : report.restrictions) {
    check(end <= stretch.start, "two restrictions overlap");
    end = stretch.end;
    for (int64_t at = stretch.start; at < end; at++) speeds.at(at) = speed;
  }

  for (size_t at = 0; at < speeds.size(); at++) {
    check(speeds[at] == lowest_speed(plan, report.profile, at), "a sleeper has the wrong speed");
  }
}

static void check_count(const Forecast &forecast, const Report &report) {
  int64_t restricted = 0;
  for (auto [stretch, speed] : report.restrictions) restricted += stretch.end - stretch.start;
  check(forecast.counts.at(report.days - 1) == restricted, "a count differs from its report");
}

// Adds the booked visits to the plan's own, in place of its order.
static void date_bookings(Plan &plan, const Forecast &forecast) {
  check(!forecast.booked.empty(), "the order booked nothing");
  std::vector<int64_t> covered(plan.days);
  for (auto [visit, life] : forecast.booked) {
    covered.at(visit.day) += visit.repair.stretch.end - visit.repair.stretch.start;
    check(covered[visit.day] <= plan.order->length, "a shift ran over its length");
    plan.visits.push_back(visit);
  }
  plan.order.reset();
}

int main(int count, char **args) {
  if (count < 3 || count > 5) {
    std::cerr << "usage: main_line KILOMETERS YEARS [SHIFT_LENGTH [CLEARANCE]]\n";
    return 2;
  }

  auto survey = rough_survey(std::stoll(args[1]) * 10'000 / 6);
  Plan plan = busy_plan(survey.size(), std::stoll(args[2]));
  int64_t length = count > 3 ? std::stoll(args[3]) : 0;
  if (length != 0) {
    plan.order = StandingOrder{{dip_trigger(8, 2'000)}, 0, 1, length, 16, 7, 30'000, 40};
  }
  for (Limit &limit : plan.limits) limit.clearance = count > 4 ? std::stoll(args[4]) : 0;

  auto start = std::chrono::steady_clock::now();
  Forecast forecast = Track(survey).forecast(plan);
  std::chrono::duration<double> taken = std::chrono::steady_clock::now() - start;

  bool is_kept_up = plan.order.has_value();
  if (is_kept_up) date_bookings(plan, forecast);
  check(int64_t(forecast.reports.size()) == plan.days / 365, "a year has no report");
  Report earlier = {0, survey, {}};
  for (const Report &report : forecast.reports) {
    check_movement(plan, earlier, report);
    check(is_kept_up || !report.restrictions.empty(), "the line is too smooth to try the table");
    check_restrictions(plan, report);
    check_count(forecast, report);
    earlier = report;
  }

  std::cout << survey.size() << " sleepers and " << plan.visits.size() << " visits end with "
            << forecast.reports.back().restrictions.size() << " restrictions, in " << taken.count()
            << " s\n";
}
