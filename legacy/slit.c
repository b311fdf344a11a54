#include "slit.h"

#include <string.h>

static const uint8_t magic[4] = {'S', 'L', 'T', '1'};

enum { TOOLS_AT = 4, START_AT = 6, LOWERED_AT = 10, MOVE_SIZE = 6, CRC_SIZE = 4 };

static uint8_t *put16(uint8_t *at, uint16_t value) {
  at[0] = (uint8_t)value;
  at[1] = (uint8_t)(value >> 8);
  return at + 2;
}

static uint8_t *put32(uint8_t *at, uint32_t value) {
  return put16(put16(at, (uint16_t)value), (uint16_t)(value >> 16));
}

static uint16_t get16(const uint8_t *at) { return (uint16_t)(at[0] | at[1] << 8); }

static uint32_t get32(const uint8_t *at) { return get16(at) | (uint32_t)get16(at + 2) << 16; }

static int64_t get_signed32(const uint8_t *at) {
  int64_t bits = get32(at);
  return bits > INT32_MAX ? bits - ((int64_t)1 << 32) : bits;
}

/* Continues the checksum crc, which is 0 at first, over more bytes. */
static uint32_t checksum(uint32_t crc, const uint8_t *bytes, size_t size) {
  crc = ~crc;
  for (size_t i = 0; i < size; i++) {
    crc ^= bytes[i];
    for (int bit = 0; bit < 8; bit++) crc = crc & 1 ? crc >> 1 ^ 0xedb88320u : crc >> 1;
  }
  return ~crc;
}

static uint32_t positions_checksum(uint16_t tools, const int32_t *positions) {
  uint32_t crc = 0;
  for (int tool = 0; tool < tools; tool++) {
    uint8_t bytes[4];
    put32(bytes, (uint32_t)positions[tool]);
    crc = checksum(crc, bytes, sizeof bytes);
  }
  return crc;
}

static size_t lowered_size(uint16_t tools) { return ((size_t)tools + 7) / 8; }

static uint8_t *put_move(uint8_t *at, int tool, int32_t distance) {
  return put32(put16(at, (uint16_t)tool), (uint32_t)distance);
}

const char *slit_message(SlitStatus status) {
  switch (status) {
    case SLIT_OK: return "ok";
    case SLIT_NOT_A_SETUP: return "it isn't a setup file";
    case SLIT_DAMAGED: return "the file is damaged";
    case SLIT_WRONG_MACHINE: return "the file is for another number of tools";
    case SLIT_WRONG_START: return "the file starts from other positions";
    case SLIT_BAD_MOVE: return "a move is impossible";
  }
  return "unknown status";
}

size_t slit_file_size(uint16_t tools, uint16_t moves) {
  return LOWERED_AT + lowered_size(tools) + 2 + (size_t)moves * MOVE_SIZE + CRC_SIZE;
}

size_t slit_encode(uint16_t tools, const int32_t *before, const int32_t *after, const bool *lowered,
                   uint8_t *file) {
  memcpy(file, magic, sizeof magic);
  put16(file + TOOLS_AT, tools);
  put32(file + START_AT, positions_checksum(tools, before));

  uint16_t moves = 0;
  memset(file + LOWERED_AT, 0, lowered_size(tools));
  for (int tool = 0; tool < tools; tool++) {
    if (lowered[tool]) file[LOWERED_AT + tool / 8] |= (uint8_t)(1 << tool % 8);
    if (after[tool] != before[tool]) moves++;
  }

  uint8_t *at = put16(file + LOWERED_AT + lowered_size(tools), moves);
  for (int tool = 0; tool < tools; tool++) {
    if (after[tool] < before[tool]) at = put_move(at, tool, after[tool] - before[tool]);
  }
  for (int tool = tools - 1; tool >= 0; tool--) {
    if (after[tool] > before[tool]) at = put_move(at, tool, after[tool] - before[tool]);
  }

  at = put32(at, checksum(0, file, (size_t)(at - file)));
  return (size_t)(at - file);
}

SlitStatus slit_decode(const uint8_t *file, size_t size, uint16_t tools, const int32_t *before,
                       int32_t *after, bool *lowered) {
  if (size < slit_file_size(0, 0) || memcmp(file, magic, sizeof magic) != 0) return SLIT_NOT_A_SETUP;
  if (get32(file + size - CRC_SIZE) != checksum(0, file, size - CRC_SIZE)) return SLIT_DAMAGED;
  if (get16(file + TOOLS_AT) != tools) return SLIT_WRONG_MACHINE;
  if (size < slit_file_size(tools, 0)) return SLIT_DAMAGED;

  const uint8_t *at = file + LOWERED_AT + lowered_size(tools);
  uint16_t moves = get16(at);
  if (size != slit_file_size(tools, moves)) return SLIT_DAMAGED;
  if (get32(file + START_AT) != positions_checksum(tools, before)) return SLIT_WRONG_START;

  for (int tool = 0; tool < tools; tool++) {
    after[tool] = before[tool];
    lowered[tool] = file[LOWERED_AT + tool / 8] >> tool % 8 & 1;
  }

  for (at += 2; moves > 0; moves--, at += MOVE_SIZE) {
    uint16_t tool = get16(at);
    if (tool >= tools) return SLIT_BAD_MOVE;
    int64_t position = after[tool] + get_signed32(at + 2);
    if (position < 0 || position > INT32_MAX) return SLIT_BAD_MOVE;
    after[tool] = (int32_t)position;
  }
  return SLIT_OK;
}
