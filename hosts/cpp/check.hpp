// All the test framework that the C++ tests need.
#pragma once

#include <chrono>
#include <cstdio>
#include <cstdlib>
#include <optional>

#define CHECK(...) check(static_cast<bool>(__VA_ARGS__), __FILE__, __LINE__, #__VA_ARGS__)

inline void check(bool holds, const char *file, int line, const char *condition) {
  if (holds) return;
  std::fprintf(stderr, "%s:%d: failed: %s\n", file, line, condition);
  std::exit(1);
}

// Returns the Error that the call throws, if it throws one.
template <class Error, class Call>
std::optional<Error> thrown(Call call) {
  try {
    call();
  } catch (const Error &error) {
    return error;
  }

  return std::nullopt;
}

// Prints how long the call takes, and returns its result.
template <class Call>
auto timed(const char *name, Call call) {
  auto start = std::chrono::steady_clock::now();
  auto result = call();
  std::chrono::duration<double, std::milli> taken = std::chrono::steady_clock::now() - start;
  std::printf("%-16s %9.1f ms\n", name, taken.count());
  return result;
}
