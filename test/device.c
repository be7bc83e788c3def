// A device with 64 KB of RAM, which crashes. test/handler.sh gives it a handler and a receiver.

#include "crash.c"
#include "receiver.h"
#include <assert.h>
#include <stdlib.h>
#include <string.h>

static _Alignas(8) uint8_t ram[0x10000];
static handler_Item *const items = (handler_Item *)(ram + 0x2000);
static const handler_Span real_stack = {0x2000f000, 0x2000ffff};

// The handler's own memory is in the RAM, and starts with whatever was left there.
static Workspace *boot(size_t offset) {
  Workspace *work = (Workspace *)(ram + offset);
  memset(ram, 7, sizeof ram);
  memcpy(ram + 0x1000, "QRSTEFGHIJKLMNOP", 16);
  memset(work, 0xa5, sizeof *work);
  memset(items, 0xa5, sizeof *items);
  on_boot(items);
  return work;
}

static void expect_dump(Workspace *work, handler_Span stack, size_t count) {
  size_t size = on_crash(ram, work, 0x2000ff00, stack, items, count);
  receiver_ReportOrDamaged report = receiver_report((receiver_Bytes){work->dump, size});
  assert(report.kind == receiver_ReportOrDamaged_ok && report.ok.stack_pointer == 0x2000ff00);
  assert(report.ok.has_dropped == ((size_t)report.ok.listed < count));
  assert(report.ok.first_item.size == 16);
  assert(memcmp(report.ok.first_item.data, "EFGHIJKLMNOPQRST", 16) == 0);
  receiver_drop_Report(&report.ok);
}

static void store_wildly(void *start, size_t size) {
  for (int count = rand() % 9; count > 0; count--) {
    size_t at = rand() % size, length = 1 + rand() % (rand() % 4 ? 1 : size - at);
    memset((uint8_t *)start + at, rand() % 2 ? rand() % 4 : rand(), length);
  }
}

// Anything that the handler keeps in RAM may be overwritten. That mustn't cost a sound item.
static void crash_after_wild_stores(void) {
  size_t last = sizeof ram - sizeof(Workspace);
  size_t offsets[] = {0x3000, last, 0x3000 + rand() % (last - 0x3000) / 8 * 8};
  Workspace *work = boot(offsets[rand() % 3]);
  handler_Span stack = real_stack;
  items[1] = items[2] = items[0];
  store_wildly(work, sizeof *work);
  store_wildly(items + 1, 2 * sizeof *items);
  store_wildly(&stack, sizeof stack);
  expect_dump(work, stack, 3);
}

int main(void) {
  expect_dump(boot(0x4000), real_stack, 1);
  for (int i = 0; i < 20000; i++) crash_after_wild_stores();
}
