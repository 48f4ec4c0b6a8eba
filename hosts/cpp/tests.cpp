// Tests the built library, as a C++ caller sees it.
#include <algorithm>
#include <cmath>
#include <cstdio>
#include <cstdlib>
#include <future>
#include <optional>

#include "sample_trains.hpp"
#include "trackbed.hpp"

using namespace trackbed;

#define EXPECT(...) expect((__VA_ARGS__), #__VA_ARGS__, __LINE__)

static void expect(bool holds, const char *text, int line) {
  if (holds) return;
  std::fprintf(stderr, "tests.cpp:%d: failed: %s\n", line, text);
  std::exit(1);
}

template <class Error, class Call> static std::optional<Error> thrown(Call call) {
  try {
    call();
  } catch (const Error &error) {
    return error;
  }
  return std::nullopt;
}

static std::vector<Sleeper> level_track(size_t size) {
  return std::vector(size, on_stone(0, 60'000));
}

static void trains_settle_stone_but_not_a_bridge() {
  auto survey = level_track(60);
  survey[0] = on_bridge(0, 60'000);
  Design exact = ordinary_design();
  exact.step = 0;
  Track track(survey, exact);
  track.run(express, 1'000);
  EXPECT(track.profile()[0].height == 0);
  EXPECT(track.profile()[50].height == -38);
}

static void each_kind_of_limit_is_found() {
  auto survey = level_track(12);
  survey[2].height = -6'000;
  survey[6].height = 6'000;
  survey[10].gap = 3'000;
  auto found = find_restrictions(
      survey, {dip_limit(1, 5'000, 80), hump_limit(1, 5'000, 60), gap_limit(3'000, 40)});
  EXPECT(found.size() == 3);
  EXPECT(found[0].stretch.start == 2 && found[0].stretch.end == 3 && found[0].speed == 80);
  EXPECT(found[1].stretch.start == 6 && found[1].speed == 60);
  EXPECT(found[2].stretch.start == 10 && found[2].speed == 40);
}

static void empty_vectors_are_fine() {
  Track track(level_track(0));
  track.run(express);
  EXPECT(find_restrictions(track.profile(), {}).empty());
}

static void a_number_out_of_range_throws_and_keeps_the_track() {
  EXPECT(thrown<Stopped>([] { Track({on_stone(0, 0)}); }).has_value());
  EXPECT(thrown<Stopped>([] { find_restrictions({}, {dip_limit(0, 1, 1)}); }).has_value());
  Design design = ordinary_design();
  design.stone.rate = NAN;
  EXPECT(thrown<Stopped>([&] { Track(level_track(5), design); }).has_value());

  Track track(level_track(5));
  EXPECT(thrown<Stopped>([&] { track.run({40, 17'000, 1'800, -1}); }).has_value());
  EXPECT(thrown<Stopped>([&] { track.run({40, 1'800, 17'000, 200}); }).has_value());
  EXPECT(thrown<Stopped>([&] { track.run(express, -1); }).has_value());
  EXPECT(track.profile().size() == 5);
}

static void a_cliff_gives_way() {
  auto survey = level_track(5);
  survey[3].height = survey[4].height = 5'000'000;
  Track track(survey);
  EXPECT(thrown<GaveWay>([&] { track.run(express); }).value().sleeper == 2);
  EXPECT(track.profile()[2].height == 0);
}

static void a_track_carries_on_after_refusing_a_train() {
  Track track(level_track(5));
  EXPECT(thrown<GaveWay>([&] { track.run({2'000'000'000, 17'000, 1'800, 200}); }).has_value());
  track.run(express, 2'000);
  EXPECT(track.profile()[2].height == -50);
}

static void a_repair_lifts_to_its_limit_and_a_bad_one_throws() {
  auto survey = level_track(5);
  survey[2].height = -9'000;
  Track track(survey);
  EXPECT(thrown<OffTrack>([&] { track.repair({{0, 6}, 5'000, 4}); }).value().stretch.end == 6);
  EXPECT(thrown<Stopped>([&] { track.repair({{0, 5}, -1, 4}); }).has_value());
  track.repair({{0, 5}, 5'000, 4});
  EXPECT(track.profile()[2].height == -4'000);
}

static bool are_same(const std::vector<Sleeper> &profile, const std::vector<Sleeper> &other) {
  auto fields = [](const Sleeper &one) {
    return std::tie(one.height, one.stiffness, one.is_on_bridge, one.gap, one.looseness);
  };
  return std::equal(profile.begin(), profile.end(), other.begin(), other.end(),
                    [&](auto &one, auto &twin) { return fields(one) == fields(twin); });
}

static void a_track_that_was_moved_from_refuses_calls() {
  Track first(level_track(100));
  first.run(freight, 1'000);
  auto worn = first.profile();
  EXPECT(!are_same(worn, level_track(100)));

  Track second = std::move(first);
  EXPECT(are_same(second.profile(), worn));
  EXPECT(thrown<std::logic_error>([&] { first.profile(); }).has_value());
  EXPECT(thrown<std::logic_error>([&] { first.run(freight); }).has_value());
  EXPECT(thrown<std::logic_error>([&] { first.repair({{40, 60}, 30'000, 40}); }).has_value());
  EXPECT(thrown<std::logic_error>([&] { first.forecast(Plan{}); }).has_value());

  first = std::move(second);
  EXPECT(are_same(first.profile(), worn));
}

static void forecasts_on_several_threads_agree_and_leave_the_track_alone() {
  auto survey = level_track(300);
  survey[150].height = -9'000;
  const Track track(survey);
  const Plan plan = {200, {{express, 700}}, {{120, {{140, 160}, 20'000, 20}}},
                     {dip_limit(5, 8'000, 60)}, 100};

  std::vector<std::future<Forecast>> running;
  for (int i = 0; i < 4; i++) {
    running.push_back(std::async(std::launch::async, [&] { return track.forecast(plan); }));
  }

  Forecast own = track.forecast(plan);
  for (auto &other : running) {
    Forecast found = other.get();
    EXPECT(found.lives.at(0).days == 80 && found.lives[0].ending == trackbed_Ending_holding);
    EXPECT(found.reports.size() == 2 && found.reports[0].days == 100);
    EXPECT(found.reports[0].restrictions.size() == 1 && found.reports[1].restrictions.empty());
    EXPECT(found.counts.size() == 200 && found.counts[119] == 1 && found.counts[120] == 0);
    EXPECT(found.reports[1].profile[150].height == own.reports[1].profile[150].height);
  }
  EXPECT(track.profile()[150].height == -9'000);
}

static void a_bad_plan_throws() {
  auto survey = level_track(5);
  survey[3].height = survey[4].height = 5'000'000;
  const Track track(survey);
  Plan plan = {30, {{express, 1}}, {}, {}, 0};
  Collapse collapse = thrown<Collapse>([&] { track.forecast(plan); }).value();
  EXPECT(collapse.day == 6 && collapse.sleeper == 2);
  plan.visits = {{0, {{0, 6}, 0, 0}}};
  EXPECT(thrown<OffTrack>([&] { track.forecast(plan); }).has_value());
  plan.visits = {{-1, {{0, 5}, 0, 0}}};
  EXPECT(thrown<Stopped>([&] { track.forecast(plan); }).has_value());
}

static Plan plan_with_order(int64_t days) {
  Plan plan;
  plan.days = days;
  plan.limits = {dip_limit(1, 8'000, 80), dip_limit(1, 12'000, 40)};
  plan.order = StandingOrder{{dip_trigger(1, 4'000)}, 0, 1, 100, 5, 0, 30'000, 40};
  return plan;
}

static void every_field_of_an_order_reaches_the_library() {
  auto survey = level_track(100);
  survey[50].height = -20'000;
  Plan plan = plan_with_order(12);
  plan.order = StandingOrder{{dip_trigger(1, 4'000)}, 1, 2, 13, 6, 3, 9'000, 40};
  Forecast found = Track(survey).forecast(plan);
  EXPECT(found.lives.empty() && found.booked.size() == 2);
  EXPECT(found.booked[0].visit.day == 1);
  EXPECT(found.booked[0].life.ending == trackbed_Ending_ineffective);
  auto [visit, life] = found.booked[1];
  EXPECT(visit.day == 5 && visit.repair.stretch.start == 44 && visit.repair.stretch.end == 57);
  EXPECT(visit.repair.lift_limit == 9'000 && visit.repair.chord == 40);
  EXPECT(life.days == 7 && life.ending == trackbed_Ending_holding);
  EXPECT(found.counts == std::vector<int64_t>{1, 1, 1, 1, 1, 0, 0, 0, 0, 0, 0, 0});
}

static void each_kind_of_trigger_is_found() {
  auto survey = level_track(100);
  survey[10].height = -4'000;
  survey[30].height = 5'000;
  survey[50].gap = 3'000;
  Plan plan = plan_with_order(1);
  plan.order->triggers = {dip_trigger(1, 4'000), hump_trigger(1, 5'000), gap_trigger(3'000)};
  auto booked = Track(survey).forecast(plan).booked;
  EXPECT(booked.size() == 3);
  for (int i = 0; i < 3; i++) EXPECT(booked[i].visit.repair.stretch.start == 5 + 20 * i);
}

static void an_order_out_of_range_throws() {
  auto survey = level_track(100);
  for (int at : {2, 30, 41, 53, 97}) survey[at].height = -5'000;
  const Track track(survey);
  auto is_refused = [&](int64_t days, auto change) {
    Plan plan = plan_with_order(days);
    plan.order->first_day = 2;
    change(*plan.order);
    return thrown<Stopped>([&] { track.forecast(plan); }).has_value();
  };

  for (int64_t days : {6, 0}) {
    EXPECT(!is_refused(days, [](auto &) {}));
    EXPECT(is_refused(days, [](auto &order) { order.interval = 0; }));
    EXPECT(is_refused(days, [](auto &order) { order.length = 0; }));
    EXPECT(is_refused(days, [](auto &order) { order.margin = -1; }));
    EXPECT(is_refused(days, [](auto &order) { order.rest = -1; }));
    EXPECT(is_refused(days, [](auto &order) { order.triggers = {dip_trigger(0, 1)}; }));
  }
}

static void each_kind_of_limit_takes_a_clearance() {
  auto survey = level_track(100);
  survey[20].height = -9'000;
  survey[50].height = 9'000;
  survey[70].gap = 5'000;
  Plan plan;
  plan.days = 1;
  plan.limits = {dip_limit(1, 8'000, 80, 10), hump_limit(1, 8'000, 60, 5), gap_limit(4'000, 40, 3)};
  auto found = find_restrictions(survey, plan.limits);
  EXPECT(found.size() == 3);
  EXPECT(found[0].stretch.start == 10 && found[0].stretch.end == 31 && found[0].speed == 80);
  EXPECT(found[1].stretch.start == 45 && found[1].stretch.end == 56 && found[1].speed == 60);
  EXPECT(found[2].stretch.start == 67 && found[2].stretch.end == 74 && found[2].speed == 40);
  EXPECT(Track(survey).forecast(plan).counts.at(0) == 21 + 11 + 7);
}

static void a_negative_clearance_throws() {
  auto survey = level_track(100);
  survey[50].height = -9'000;
  Plan plan;
  plan.limits = {dip_limit(1, 8'000, 80, -1)};
  EXPECT(thrown<Stopped>([&] { find_restrictions(survey, plan.limits); }).has_value());
  EXPECT(thrown<Stopped>([&] { Track(survey).forecast(plan); }).has_value());
}

static void a_row_can_be_made_and_taken_apart_without_its_clearance() {
  Limit braced = {{trackbed_Defect_gap, {}}, 4'000, 40};
  Limit assigned;
  auto &[defect, size, speed] = assigned;
  defect = braced.defect;
  size = 3'000;
  speed = 60;
  EXPECT(braced.clearance == 0 && assigned.clearance == 0);

  const auto &[same_defect, same_size, same_speed] = assigned;
  EXPECT(same_defect.kind == trackbed_Defect_gap && same_size == 3'000 && same_speed == 60);
}

// forecast_voids.tests has this at the default step. With none, it's too slow unless optimized.
static void a_void_beside_soft_ground_stays_restricted_with_no_step() {
  auto survey = level_track(500);
  for (int at = 90; at < 100; at++) survey[at].stiffness = 25'000;
  for (int at = 100; at < 300; at++) survey[at].gap = 5'000;
  Design exact = ordinary_design();
  exact.step = 0;
  Plan plan = {365, {{freight, 140}}, {}, {gap_limit(4'000, 40)}};
  Forecast found = Track(survey, exact).forecast(plan);
  EXPECT(std::count(found.counts.begin(), found.counts.end(), 0) == 0);
  Stretch restricted = found.reports.back().restrictions.at(0).stretch;
  EXPECT(restricted.start <= 130 && restricted.end >= 290);
  EXPECT(found.reports.back().profile[290].gap >= 4'500);
}

// The loop is README.md's, under "Carrying on from a forecast".
static void replaying_a_forecast_keeps_the_history_of_the_track() {
  auto survey = level_track(100);
  for (int at = 46; at < 55; at++) survey[at] = on_stone(-8'000, 25'000);
  Track track(survey);
  Plan plan = {350, {{freight, 137}, {express, 10}}, {{20, {{30, 70}, 30'000, 40}}},
               {dip_limit(8, 7'000, 60)}};
  plan.order = StandingOrder{{dip_trigger(8, 6'000)}, 0, 35, 100, 16, 0, 30'000, 40};
  Forecast forecast = track.forecast(plan);
  Plan longer = plan;
  longer.days = 700;
  auto expected = track.forecast(longer).reports.back().profile;

  for (int64_t day = 0; day < plan.days; day++) {
    for (auto visit : plan.visits) {
      if (visit.day == day) track.repair(visit.repair);
    }
    for (auto [visit, life] : forecast.booked) {
      if (visit.day == day) track.repair(visit.repair);
    }
    for (auto [train, per_week] : plan.services) {
      track.run(train, (day + 1) * per_week / 7 - day * per_week / 7);
    }
  }

  plan.visits.clear();
  auto found = track.forecast(plan).reports.back().profile;
  EXPECT(!forecast.booked.empty());
  for (int at = 0; at < 100; at++) {
    EXPECT(found[at].height == expected[at].height && found[at].gap == expected[at].gap);
  }
}

int main() {
  trains_settle_stone_but_not_a_bridge();
  each_kind_of_limit_is_found();
  empty_vectors_are_fine();
  a_number_out_of_range_throws_and_keeps_the_track();
  a_cliff_gives_way();
  a_track_carries_on_after_refusing_a_train();
  a_repair_lifts_to_its_limit_and_a_bad_one_throws();
  a_track_that_was_moved_from_refuses_calls();
  forecasts_on_several_threads_agree_and_leave_the_track_alone();
  a_bad_plan_throws();
  every_field_of_an_order_reaches_the_library();
  each_kind_of_trigger_is_found();
  an_order_out_of_range_throws();
  each_kind_of_limit_takes_a_clearance();
  a_negative_clearance_throws();
  a_row_can_be_made_and_taken_apart_without_its_clearance();
  a_void_beside_soft_ground_stays_restricted_with_no_step();
  replaying_a_forecast_keeps_the_history_of_the_track();
}
