#!/bin/sh
# Builds the library for C, and runs the programs in hosts/c. It runs in the package's folder.
set -eu

stet build --lib c shuttle.stet -o dist/c

compile() {
  cc -O2 -Wall -Wextra -Werror ${CFLAGS-} -iquote dist/c "hosts/c/$1.c" dist/c/shuttle_rt.c \
    dist/c/libshuttle.a -pthread -o "dist/$1"
}

compile tests
dist/tests

compile preplan
dist/preplan > dist/preplan.txt
diff hosts/c/preplan.txt dist/preplan.txt

# A plan that can't be written mustn't pass for one that was.
if dist/preplan >&- 2> dist/preplan.err; then
  echo "preplan succeeded with nowhere to print" >&2
  exit 1
fi
grep -q "Can't print the plan" dist/preplan.err
