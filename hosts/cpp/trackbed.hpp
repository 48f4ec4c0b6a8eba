// The library for C++17, with vectors, destructors and exceptions. The generated trackbed.h says
// what each field means, and gives its range.
#pragma once

#include <memory>
#include <optional>
#include <stdexcept>
#include <string>
#include <tuple>
#include <vector>

// Without this, gcc warns of any class that holds one of the library's types. The library's two C
// files have to be compiled with it too.
#ifndef STET_HIDES_NOTHING
#define STET_HIDES_NOTHING
#endif
#include "trackbed.h"

namespace trackbed {

using Booking = trackbed_Booking;
using Design = trackbed_Design;
using Life = trackbed_Life;
using Repair = trackbed_Repair;
using Restriction = trackbed_Restriction;
using Service = trackbed_Service;
using Sleeper = trackbed_Sleeper;
using Stretch = trackbed_Stretch;
using Train = trackbed_Train;
using Trigger = trackbed_Trigger;
using Visit = trackbed_Visit;

// One row of the table. It isn't the library's own type, so that a row with no clearance gets 0
// however it's made.
struct Limit {
  trackbed_Defect defect;
  int64_t size;
  int64_t speed;
  int64_t clearance = 0;  // The speed also covers this many sleepers on each side of the defect.

  operator trackbed_Limit() const { return {defect, size, speed, clearance}; }

  // Callers write `auto [defect, size, speed] = limit`, so a row still comes apart into those
  // three. The end of this file has the rest of what that takes.
  template <size_t i> auto &get() { return std::get<i>(std::tie(defect, size, speed)); }
  template <size_t i> auto &get() const { return std::get<i>(std::tie(defect, size, speed)); }
};

// A machine that comes at regular intervals, and repairs what it finds. It needs an interval and a
// length of at least 1.
struct StandingOrder {
  std::vector<Trigger> triggers;
  int64_t first_day = 0;
  int64_t interval = 0;  // In days.
  int64_t length = 0;    // The most sleepers that one shift's visits may cover in all.
  int64_t margin = 0;    // In sleepers, on each side of one that's due.
  int64_t rest = 0;      // In days after a visit.
  int64_t lift_limit = 0;
  int64_t chord = 0;
};

struct Plan {
  int64_t days = 0;
  std::vector<Service> services;
  std::vector<Visit> visits;
  std::vector<Limit> limits;
  int64_t report_every = 0;  // In days. There's always a report at the end.
  std::optional<StandingOrder> order = std::nullopt;
};

// The track after that many days of the plan.
struct Report {
  int64_t days;
  std::vector<Sleeper> profile;
  std::vector<Restriction> restrictions;
};

struct Forecast {
  std::vector<Life> lives;  // One for each of the plan's visits, in the same order.
  std::vector<Report> reports;
  std::vector<int64_t> counts = {};  // For each day, the sleepers restricted after its trains.
  std::vector<Booking> booked = {};  // The standing order's visits, in the order made.
};

// A number was outside its range, which changes nothing, or the library ran out of memory.
struct Stopped : std::runtime_error {
  using std::runtime_error::runtime_error;
};

// A train would take the track out of the range that can be simulated. The track is left as it was
// before that train.
struct GaveWay : std::runtime_error {
  int64_t sleeper;
  explicit GaveWay(int64_t at)
      : std::runtime_error("the track gave way at sleeper " + std::to_string(at)), sleeper(at) {}
};

// The same, during a forecast. A plan of `day` days would end just before it.
struct Collapse : GaveWay {
  int64_t day;
  explicit Collapse(trackbed_Collapse found) : GaveWay(found.sleeper), day(found.day) {}
};

// A repair's stretch runs backward, or past the end of the track. Nothing was changed.
struct OffTrack : std::runtime_error {
  Stretch stretch;
  explicit OffTrack(Stretch asked)
      : std::runtime_error("the track has no stretch from sleeper " + std::to_string(asked.start) +
                           " up to " + std::to_string(asked.end)),
        stretch(asked) {}
};

namespace detail {

inline void check(trackbed_TryStatus status) {
  if (status != trackbed_RETURNED) throw Stopped(trackbed_stopped());
}

// Frees a value that the library made, at the end of the scope.
template <class Value> auto dropping(Value &value, void (*drop)(Value *)) {
  return std::unique_ptr<Value, void (*)(Value *)>(&value, drop);
}

template <class List> auto to_vector(const List &list) {
  return std::vector(list.data, list.data + list.size);
}

// A capacity of 0 tells the library to read the items in place, and never to change them.
template <class List, class Item> List lend(const std::vector<Item> &items) {
  return {const_cast<Item *>(items.data()), items.size(), 0};
}

inline trackbed_StandingOrderOrNone lend_order(const std::optional<StandingOrder> &order) {
  if (!order) return {};
  return {true,
          {lend<trackbed_TriggerList>(order->triggers), order->first_day, order->interval,
           order->length, order->margin, order->rest, order->lift_limit, order->chord}};
}

inline trackbed_Defect dip(int64_t reach) {
  trackbed_Defect defect{trackbed_Defect_dip, {}};
  defect.dip = reach;
  return defect;
}

inline trackbed_Defect hump(int64_t reach) {
  trackbed_Defect defect{trackbed_Defect_hump, {}};
  defect.hump = reach;
  return defect;
}

inline trackbed_Defect gap() { return {trackbed_Defect_gap, {}}; }

}  // namespace detail

inline Design ordinary_design() { return trackbed_ordinary_design(); }

inline Sleeper on_stone(int64_t height, int64_t stiffness) {
  return {height, stiffness, false, 0, 0};
}

inline Sleeper on_bridge(int64_t height, int64_t stiffness) {
  return {height, stiffness, true, 0, 0};
}

inline Limit dip_limit(int64_t reach, int64_t size, int64_t speed, int64_t clearance = 0) {
  return {detail::dip(reach), size, speed, clearance};
}

inline Limit hump_limit(int64_t reach, int64_t size, int64_t speed, int64_t clearance = 0) {
  return {detail::hump(reach), size, speed, clearance};
}

inline Limit gap_limit(int64_t size, int64_t speed, int64_t clearance = 0) {
  return {detail::gap(), size, speed, clearance};
}

inline Trigger dip_trigger(int64_t reach, int64_t size) { return {detail::dip(reach), size}; }

inline Trigger hump_trigger(int64_t reach, int64_t size) { return {detail::hump(reach), size}; }

inline Trigger gap_trigger(int64_t size) { return {detail::gap(), size}; }

inline std::vector<Restriction> find_restrictions(const std::vector<Sleeper> &profile,
                                                  const std::vector<Limit> &limits) {
  std::vector<trackbed_Limit> rows(limits.begin(), limits.end());
  trackbed_RestrictionList found;
  detail::check(trackbed_try_find_restrictions(nullptr, {profile.data(), profile.size()},
                                               {rows.data(), rows.size()}, &found));
  auto owner = detail::dropping(found, trackbed_drop_RestrictionList);
  return detail::to_vector(found);
}

// As with a vector, several threads may call the const methods, while none calls another.
class Track {
 public:
  explicit Track(const std::vector<Sleeper> &survey, const Design &design = ordinary_design()) {
    auto made = std::make_unique<trackbed_Track>();
    detail::check(
        trackbed_try_Track_new(nullptr, &design, {survey.data(), survey.size()}, made.get()));
    handle_.reset(made.release());
  }

  std::vector<Sleeper> profile() const {
    trackbed_SleeperList sleepers;
    detail::check(trackbed_try_Track_profile(nullptr, handle(), &sleepers));
    auto owner = detail::dropping(sleepers, trackbed_drop_SleeperList);
    return detail::to_vector(sleepers);
  }

  void run(const Train &train, int64_t times = 1) {
    detail::check(trackbed_try_check_run(nullptr, &train, times));
    trackbed_NothingOrGaveWay result;
    check_edit(trackbed_try_Track_run(nullptr, handle(), &train, times, &result));
    if (result.kind == trackbed_NothingOrGaveWay_failed) throw GaveWay(result.failed.sleeper);
  }

  void repair(const Repair &repair) {
    detail::check(trackbed_try_check_repair(nullptr, &repair));
    trackbed_NothingOrOffTrack result;
    check_edit(trackbed_try_Track_repair(nullptr, handle(), &repair, &result));
    if (result.kind == trackbed_NothingOrOffTrack_failed) throw OffTrack(result.failed.stretch);
  }

  Forecast forecast(const Plan &plan) const {
    std::vector<trackbed_Limit> rows(plan.limits.begin(), plan.limits.end());
    trackbed_Plan lent = {plan.days, detail::lend<trackbed_ServiceList>(plan.services),
                          detail::lend<trackbed_VisitList>(plan.visits),
                          detail::lend<trackbed_LimitList>(rows), plan.report_every,
                          detail::lend_order(plan.order)};
    trackbed_ForecastOrProblem result;
    detail::check(trackbed_try_forecast(nullptr, handle(), &lent, &result));
    if (result.kind == trackbed_ForecastOrProblem_failed) {
      if (result.failed.kind == trackbed_Problem_gave_way) throw Collapse(result.failed.gave_way);
      throw OffTrack(result.failed.off_track.stretch);
    }

    auto owner = detail::dropping(result.ok, trackbed_drop_Forecast);
    Forecast found{detail::to_vector(result.ok.lives), {}, detail::to_vector(result.ok.counts),
                   detail::to_vector(result.ok.booked)};
    for (const auto &report : detail::to_vector(result.ok.reports)) {
      found.reports.push_back(
          {report.days, detail::to_vector(report.profile), detail::to_vector(report.restrictions)});
    }
    return found;
  }

 private:
  struct Drop {
    void operator()(trackbed_Track *track) const {
      trackbed_drop_Track(track);
      delete track;
    }
  };

  trackbed_Track *handle() const {
    if (!handle_) throw std::logic_error("this track was moved, or lost when a change stopped");
    return handle_.get();
  }

  // A track that was stopped partway through a change can't be used, or even dropped.
  void check_edit(trackbed_TryStatus status) {
    if (status != trackbed_RETURNED) delete handle_.release();
    detail::check(status);
  }

  std::unique_ptr<trackbed_Track, Drop> handle_;
};

}  // namespace trackbed

template <> struct std::tuple_size<trackbed::Limit> : std::integral_constant<size_t, 3> {};

template <size_t i>
struct std::tuple_element<i, trackbed::Limit>
    : std::tuple_element<i, std::tuple<trackbed_Defect, int64_t, int64_t>> {};
