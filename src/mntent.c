// The C side of mntent.stet. It only parses: every check and decision is made in Stet.
#ifndef _GNU_SOURCE
#define _GNU_SOURCE  // For getmntent_r. The build may have defined it already.
#endif
#include <mntent.h>
#include <stdio.h>
#include <stdlib.h>
#include <string.h>
#include "stet.h"

static Bytes copy_field(const char *field) { return stet_bytes((const uint8_t *)field, strlen(field)); }

static EntryOrNone mntent_parse_line(Bytes line) {
  EntryOrNone parsed = {.is_some = false};
  if (line.size == 0) return parsed;  // fmemopen may refuse an empty buffer.

  // getmntent_r cuts a line to fit its buffer and doesn't say so, so the buffer fits the whole line.
  size_t buffer_size = line.size + 1;
  char *buffer = malloc(buffer_size);
  FILE *stream = fmemopen((void *)line.data, line.size, "r");
  if (!buffer || !stream) abort();  // Memory ran out.

  struct mntent fields;
  if (getmntent_r(stream, &fields, buffer, (int)buffer_size)) {
    parsed.is_some = true;
    parsed.value = (Entry){
        .source = copy_field(fields.mnt_fsname),
        .mount_point = copy_field(fields.mnt_dir),
        .filesystem_type = copy_field(fields.mnt_type),
        .options = copy_field(fields.mnt_opts),
    };
  }

  fclose(stream);
  free(buffer);
  return parsed;
}
