#!/bin/sh
# Runs the C tests with the largest fleet that README.md names. Run it in the package's folder.
CFLAGS="-DSOURCES=8 -DTANKERS=20" exec sh test/hosts.sh
