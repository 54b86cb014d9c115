#!/bin/sh
# Builds the library for C, and runs the programs in hosts/c. It runs in the package's folder.
set -eu

stet build --lib c shuttle.stet -o dist/c

compile() {
  cc -O2 -Wall -Wextra -Werror -iquote dist/c "hosts/c/$1.c" dist/c/shuttle_rt.c \
    dist/c/libshuttle.a -pthread -o "dist/$1"
}

compile tests
dist/tests

compile preplan
dist/preplan > dist/preplan.txt
diff hosts/c/preplan.txt dist/preplan.txt
