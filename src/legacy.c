// Connects legacy.stet to the old module. The port's types and `require` lines keep every count and
// position within what the narrower C types hold.
// files: legacy
// cc: -Ilegacy legacy/slit.c
#include "slit.h"
#include "stet.h"

static int32_t *narrowed(IntList positions) {
  int32_t *narrow = stet_allocate(positions.size * sizeof *narrow);
  for (size_t i = 0; i < positions.size; i++) narrow[i] = (int32_t)positions.data[i];
  return narrow;
}

static Bytes legacy_encode(IntList before, Setup after) {
  uint16_t tools = (uint16_t)before.size;
  uint8_t *file = stet_allocate(slit_file_size(tools, tools));
  size_t size =
      slit_encode(tools, narrowed(before), narrowed(after.positions), after.lowered.data, file);
  return (Bytes){file, size};
}

static StetOutcome legacy_decode(IntList before, Bytes file, StetOutcome ok(Setup result)) {
  uint16_t tools = (uint16_t)before.size;
  int32_t *after = stet_allocate(tools * sizeof *after);
  bool *lowered = stet_allocate(tools * sizeof *lowered);
  SlitStatus status = slit_decode(file.data, file.size, tools, narrowed(before), after, lowered);
  if (status != SLIT_OK) return stet_fail("%s", slit_message(status));

  Setup setup = {.lowered = {lowered, tools}};
  for (int tool = 0; tool < tools; tool++) stet_push(&setup.positions, after[tool]);
  return ok(setup);
}
