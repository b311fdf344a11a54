/* The slitter's setup files: the old writer, and the decoder.
 *
 * A file describes one changeover. It holds movements and not positions, so it only makes sense
 * from the positions that it was written for. Positions are whole steps, from 0 to INT32_MAX. Tools
 * are numbered from 0, rail by rail and from left to right. Numbers are little-endian.
 *
 *   4 bytes        "SLT1"
 *   u16            the number of tools, n
 *   u32            CRC-32 of the n starting positions, each as a u32
 *   (n + 7) / 8    a bit for each tool, lowest bit first, set if it's lowered after the moves
 *   u16            the number of moves, m
 *   m * 6 bytes    the moves: a u16 tool, and an i32 distance that's positive to the right
 *   u32            CRC-32 of everything above
 *
 * The writer lists the tools that go left, leftmost first, and then those that go right, rightmost
 * first. So a machine that moves one tool at a time always finds the way clear.
 */
#ifndef SLIT_H
#define SLIT_H

#include <stdbool.h>
#include <stddef.h>
#include <stdint.h>

typedef enum {
  SLIT_OK,
  SLIT_NOT_A_SETUP,
  SLIT_DAMAGED,
  SLIT_WRONG_MACHINE,
  SLIT_WRONG_START,
  SLIT_BAD_MOVE,
} SlitStatus;

const char *slit_message(SlitStatus status);

/* The size of a file with this many tools and moves. No tool is given more than one move. */
size_t slit_file_size(uint16_t tools, uint16_t moves);

/* Writes a changeover to file, which has room for slit_file_size(tools, tools) bytes, and returns
 * its size. */
size_t slit_encode(uint16_t tools, const int32_t *before, const int32_t *after, const bool *lowered,
                   uint8_t *file);

/* Applies a file to the positions in before. The results are in after and lowered, which mean
 * nothing unless it returns SLIT_OK. It knows nothing of rails, so it doesn't check spacing. */
SlitStatus slit_decode(const uint8_t *file, size_t size, uint16_t tools, const int32_t *before,
                       int32_t *after, bool *lowered);

#endif
