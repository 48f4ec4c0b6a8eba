// A small planner. It forecasts four years of a 300 m line that has a wet spot and a bridge, first
// with no repairs, then with room for the speed boards, then with repairs that are dated by hand,
// and then with a standing order.
#include <algorithm>
#include <iostream>

#include "trackbed.hpp"

using namespace trackbed;

constexpr int64_t mm = 1'000;

static std::vector<Sleeper> survey() {
  std::vector<Sleeper> sleepers(500, on_stone(0, 60'000));
  for (int at = 112; at <= 128; at++) {
    int64_t nearness = 9 - std::abs(at - 120);
    sleepers[at] = on_stone(-nearness * mm, 60'000 - nearness * 3'500);
  }
  std::fill(&sleepers[340], &sleepers[380], on_bridge(0, 200'000));
  return sleepers;
}

static std::string describe(const Life &life) {
  std::string days = std::to_string(life.days) + " days";
  switch (life.ending) {
    case trackbed_Ending_not_made: return "comes after the plan's end";
    case trackbed_Ending_ineffective: return "doesn't clear the restriction";
    case trackbed_Ending_restricted: return "lasts " + days;
    case trackbed_Ending_reworked: return "is still good when it's redone, after " + days;
    case trackbed_Ending_holding: return "is still good at the end, after " + days;
  }
  throw std::logic_error("unknown ending");
}

// Draws the lowest of every ten sleepers, with 4 mm to each level.
static std::string sketch(const std::vector<Sleeper> &profile) {
  const char *levels[] = {"█", "▇", "▆", "▅", "▄", "▃", "▂", "▁", " "};
  std::string line;
  for (size_t start = 0; start < profile.size(); start += 10) {
    int64_t depth = 0;
    for (size_t at = start; at < std::min(start + 10, profile.size()); at++) {
      depth = std::max(depth, -profile[at].height);
    }
    line += levels[std::min<int64_t>(depth / (4 * mm), 8)];
  }
  return line;
}

static void show_visit(const Visit &visit, const Life &life) {
  auto [day, repair] = visit;
  std::cout << "  A lift of up to " << repair.lift_limit / mm << " mm from sleeper "
            << repair.stretch.start << " on day " << day << " " << describe(life) << ".\n";
}

static void show(const Track &track, const Plan &plan) {
  Forecast forecast = track.forecast(plan);
  for (const Report &report : forecast.reports) {
    std::cout << "  year " << report.days / 365 << " " << sketch(report.profile) << "\n";
    for (auto [stretch, speed] : report.restrictions) {
      std::cout << "    " << speed << " km/h over sleepers " << stretch.start << " to "
                << stretch.end - 1 << "\n";
    }
  }

  for (size_t i = 0; i < plan.visits.size(); i++) show_visit(plan.visits[i], forecast.lives[i]);
  for (auto [visit, life] : forecast.booked) show_visit(visit, life);

  auto clear_days = std::count(forecast.counts.begin(), forecast.counts.end(), 0);
  std::cout << "  The line is at full speed on " << clear_days << " days of " << plan.days << ".\n";
}

int main() {
  const Track track(survey());

  // Axles, axle load in kg, unsprung mass in kg, and speed in km/h.
  const Train express = {40, 17'000, 1'800, 200}, freight = {120, 22'500, 2'000, 90};

  Plan plan;
  plan.days = 4 * 365;
  plan.report_every = 365;
  plan.services = {{express, 210}, {freight, 70}};  // Trains a week.
  plan.limits = {dip_limit(8, 8 * mm, 120), dip_limit(8, 16 * mm, 60), gap_limit(4 * mm, 120)};

  std::cout << "With no repairs:\n";
  show(track, plan);

  // The last number is the row's clearance, in sleepers on each side of what it finds.
  Plan signed_plan = plan;
  signed_plan.limits = {dip_limit(8, 8 * mm, 120, 50), dip_limit(8, 16 * mm, 60, 25),
                        gap_limit(4 * mm, 120, 50)};

  std::cout << "\nWith no repairs, and room for the speed boards:\n";
  show(track, signed_plan);

  // The day, and then the stretch, the lift limit and the machine's chord.
  plan.visits = {{0, {{90, 150}, 1 * mm, 40}},
                 {30, {{90, 150}, 30 * mm, 40}},
                 {700, {{90, 150}, 30 * mm, 40}},
                 {1'000, {{300, 420}, 30 * mm, 40}},
                 {1'200, {{90, 150}, 30 * mm, 40}}};

  std::cout << "\nWith repairs:\n";
  show(track, plan);

  // A machine comes every 30 days, and takes out a dip before it needs a restriction.
  StandingOrder monthly;
  monthly.triggers = {dip_trigger(8, 6 * mm)};
  monthly.interval = 30;
  monthly.length = 100;
  monthly.margin = 25;
  monthly.lift_limit = 30 * mm;
  monthly.chord = 40;
  plan.visits.clear();
  plan.order = monthly;

  std::cout << "\nWith a standing order:\n";
  show(track, plan);
}
