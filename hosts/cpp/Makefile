# Builds the C++ programs into dist/, once the library is in dist/c. Run it from the project's top.

LIBRARY = dist/rotation_rt.o dist/rotation_try.o dist/c/librotation.a
CXXFLAGS = -std=c++20 -O2 -Wall -Wextra -Werror -Idist/c

dist/%: hosts/cpp/%.cpp hosts/cpp/rotation.cpp $(wildcard hosts/cpp/*.hpp) $(LIBRARY)
	$(CXX) $(CXXFLAGS) $< hosts/cpp/rotation.cpp $(LIBRARY) -pthread -o $@

dist/%.o: dist/c/%.c dist/c/rotation.h
	$(CC) -O2 -c $< -o $@

.SECONDARY:
