// Tests named reports as a C++ program sees them.
#include <cstdio>
#include <cstring>
#include <ranges>

#include "expect.hpp"
#include "helpers.hpp"
#include "latency.hpp"
#include "name_calls.hpp"

namespace {

using latency::Counts;
using latency::Report;
using namespace std::literals;

void a_histogram_is_read_by_name_or_position() {
  Report report = Report::decode(message_of(eu_and_us()));
  EXPECT(report.size() == 2 && report.name_at(0) == "eu" && report.position_of("us") == 1);
  EXPECT(report.total("eu") == 5 && report.total(0) == 5 && report.total({}) == 5);
  EXPECT(report.percentile("eu", 500'000).low == 20'992);
  EXPECT(report.buckets("us").size() == 2);
  EXPECT(is_refused(latency_Problem_no_such_histogram, [&] { report.total("EU"); }));
  EXPECT(is_refused(latency_Problem_other_kind, [&] { report.add(Counts{}); }));

  report.combine(report);
  EXPECT(report.total("eu") == 10 && report.total("us") == 4);
  EXPECT(report.pool("").total(0) == 14 && report.pool("u").total(0) == 4);
}

void a_prefix_is_favored() {
  std::vector<uint8_t> message = eu_and_us().encode(26, 100'000, "eu");
  Report report = Report::decode(message);
  EXPECT(message.size() == 25 && report.buckets("eu").size() == 5);
  EXPECT(report.buckets("us").size() == 1 && report.total("us") == 2);
  for (const char *prefix : {"", "asia"}) {
    EXPECT(eu_and_us().encode(26, 100'000, prefix) == eu_and_us().encode(26, 100'000));
  }
}

void a_name_comes_in_any_form() {
  const char *pointer = "us";
  const char padded[16] = "us", unended[2] = {'u', 's'};
  char reused[] = "europe", full[2] = {'u', 's'};
  std::strcpy(reused, "us");

  Report report = eu_and_us();
  for (const latency::Name &name : std::initializer_list<latency::Name>{
           "us", "us"s, "usa"sv.substr(0, 2), pointer, padded, unended, reused, &reused[0], full}) {
    EXPECT(report.total(name) == 2);
  }
}

// Every call that takes a name has to read this one as `eu`.
void expect_eu_everywhere(auto &name) {
  for (const NameCall &call : calls_with(name)) {
    Report report = call.make_report();
    EXPECT(call.reads_as_eu(report));
  }
}

void an_array_ends_at_its_first_zero() {
  struct Settings {
    char region[16], letters[2];
  } settings{{}, {'e', 'u'}};
  std::memcpy(settings.region, "eu\0xxxxxxxxxxxxx", 16);
  const Settings constant = settings;

  expect_eu_everywhere(settings.region);
  expect_eu_everywhere(constant.region);
  expect_eu_everywhere(settings.letters);
  expect_eu_everywhere(constant.letters);
  expect_eu_everywhere("eu\0x");
  EXPECT(is_bad_name([] { eu_and_us().total("\0eu"); }));
}

// Every call that takes a name has to refuse this one, and change nothing.
void expect_refused_everywhere(const auto &name) {
  for (const NameCall &call : calls_with(name)) expect_bad_name(call, call.make_report());

  // A prefix is checked even where there's no name for it to match.
  Report unnamed = report_of({});
  EXPECT(is_bad_name([&] { unnamed.encode(1000, 100'000, name); }));
  EXPECT(message_of(unnamed) == std::vector<uint8_t>({1, 1, 0}));
}

void a_bad_name_is_never_cut_short() {
  expect_refused_everywhere("eu\0x"s);
  expect_refused_everywhere("eu\0"sv);
  expect_refused_everywhere("eu west");
  expect_refused_everywhere("são");
  expect_refused_everywhere("\xff");
  expect_refused_everywhere(std::string(33, 'a'));
  expect_refused_everywhere(std::string(256 + 2, 'a'));
  expect_refused_everywhere(static_cast<const char *>(nullptr));
  EXPECT(is_bad_name([] { eu_and_us().add("", Counts{}); }));
  EXPECT(is_bad_name([] { eu_and_us().total(std::string_view()); }));
}

// It takes a template to ask whether a call compiles.
template <class R = Report>
void a_literal_null_is_never_a_name() {
  EXPECT(eu_and_us().total(NULL) == 5 && eu_and_us().buckets(NULL).size() == 5);
  EXPECT(eu_and_us().percentile(NULL, 500'000).low == 20'992);
  EXPECT(!requires(R report) { report.add(NULL, Counts{}); });
  EXPECT(!requires(R report) { report.position_of(NULL); });
  EXPECT(!requires(R report) { report.pool(NULL); });
  EXPECT(!requires(R report) { report.encode(64, 100'000, NULL); });
  EXPECT(!requires(R report) { report.assign_names({NULL}); });
  EXPECT(!requires(R report) { report.total(nullptr); });
}

Report older_report() {
  Report report = report_of({80'000});
  report.add(counts_of({18'000, 19'000, 21'000, 24'000, 250'000}));
  report.add(counts_of({90'000}));
  return report;
}

void a_list_of_names_comes_in_any_form() {
  auto gives_eu_and_us = [](auto &&names) {
    Report report = older_report();
    report.assign_names(names);
    return message_of(report) == message_of(eu_and_us());
  };
  const char rows[][8] = {"us", "eu", "us"};
  auto made_afresh = [](int i) { return i == 1 ? "eu"s : "us"s; };
  EXPECT(gives_eu_and_us(std::vector<std::string>{"us", "eu", "us"}));
  EXPECT(gives_eu_and_us(std::array{"us", "eu", "us"}));
  EXPECT(gives_eu_and_us(rows));
  EXPECT(gives_eu_and_us(std::views::iota(0, 3) | std::views::transform(made_afresh)));

  Report report = older_report();
  EXPECT(is_refused(latency_Problem_different_sizes, [&] { report.assign_names({}); }));
  EXPECT(is_refused(latency_Problem_different_sizes, [&] { report.assign_names({"us", "eu"}); }));
  report.assign_names({"us", "eu"s, "us"sv});
  EXPECT(message_of(report) == message_of(eu_and_us()));
}

}  // namespace

int main() {
  a_histogram_is_read_by_name_or_position();
  a_prefix_is_favored();
  a_name_comes_in_any_form();
  an_array_ends_at_its_first_zero();
  a_bad_name_is_never_cut_short();
  a_literal_null_is_never_a_name();
  a_list_of_names_comes_in_any_form();
  std::puts("Every name meant what was written.");
}
