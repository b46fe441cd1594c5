// All the test framework that the C++ tests need.
#pragma once

#include <cstdio>
#include <cstdlib>
#include <optional>

#define CHECK(...)                                                                 \
  do {                                                                             \
    if (!(__VA_ARGS__)) {                                                          \
      std::fprintf(stderr, "%s:%d: failed: %s\n", __FILE__, __LINE__, #__VA_ARGS__); \
      std::exit(1);                                                                \
    }                                                                              \
  } while (false)

// Returns the Error that the call throws, if it throws one.
template <class Error, class Call>
std::optional<Error> thrown(Call call) {
  try {
    call();
  } catch (const Error &error) {
    return error;
  }

  return std::nullopt;
}
