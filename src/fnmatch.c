// The C side of fnmatch.stet. It never calls setlocale, so a `?` stands for one byte, as in ssh.
#include <fnmatch.h>
#include <stdlib.h>
#include "stet.h"

// Bytes from Stet don't end in a zero. This copy does, and Stet frees it when the call ends.
static const char *terminated(Bytes bytes) {
  return stet_text((const char *)bytes.data, bytes.size).data;
}

static IntListList fnmatch_match_all(BytesList patterns, BytesList names) {
  const char **strings = stet_allocate(patterns.size * sizeof *strings);
  for (size_t i = 0; i < patterns.size; i++) strings[i] = terminated(patterns.data[i]);

  IntListList matches = {0};
  for (size_t n = 0; n < names.size; n++) {
    const char *name = terminated(names.data[n]);
    IntList positions = {0};
    for (size_t i = 0; i < patterns.size; i++) {
      int outcome = fnmatch(strings[i], name, FNM_NOESCAPE);
      // Anything else means that fnmatch ran out of memory, which mustn't pass for "no match".
      if (outcome != 0 && outcome != FNM_NOMATCH) abort();
      if (outcome == 0) stet_push(&positions, (int64_t)i);
    }
    stet_push(&matches, positions);
  }
  return matches;
}
