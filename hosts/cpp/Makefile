# Builds the C++ programs against the generated library in LIB. Run it from the project's top, as
# `make -f hosts/cpp/Makefile`.
LIB ?= dist/c
OUT ?= dist/cpp
CFLAGS ?= -O2
CXXFLAGS ?= -O2 -Wall -Wextra

objects = $(OUT)/savemerge.o $(OUT)/savemerge_rt.o $(OUT)/savemerge_try.o

all: $(OUT)/example $(OUT)/tests $(OUT)/bad_values $(OUT)/memory $(OUT)/scale

$(OUT)/%: $(OUT)/%.o $(objects) $(LIB)/libsavemerge.a
	$(CXX) $(LDFLAGS) $^ -pthread -o $@

$(OUT)/%.o: hosts/cpp/%.cpp $(wildcard hosts/cpp/*.hpp) $(LIB)/savemerge.h | $(OUT)
	$(CXX) -std=c++20 $(CXXFLAGS) -isystem $(LIB) -c $< -o $@

$(OUT)/%.o: $(LIB)/%.c $(LIB)/savemerge.h | $(OUT)
	$(CC) $(CFLAGS) -c $< -o $@

$(OUT):
	mkdir -p $@

.PHONY: all
.SECONDARY:
