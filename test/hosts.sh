#!/bin/sh
# Builds the library for C, and runs the programs in hosts/c and README.md. It runs in the package's
# folder.
set -eu

stet build --lib c shuttle.stet -o dist/c

# Takes a C file, and builds it in dist/ under the same name.
compile() {
  cc -O2 -Wall -Wextra -Werror ${CFLAGS-} -iquote dist/c "$1" \
    dist/c/shuttle_rt.c dist/c/libshuttle.a -pthread -o "dist/$(basename "$1" .c)"
}

compile hosts/c/tests.c
dist/tests

# Prints README.md's code block in this language.
readme_block() {
  sed -n "/^\`\`\`$1\$/,/^\`\`\`\$/p" README.md | grep -v '^```'
}

readme_block c > dist/first.c
compile dist/first.c
dist/first > dist/first.txt
readme_block text | diff - dist/first.txt

compile hosts/c/preplan.c
dist/preplan > dist/preplan.txt
diff hosts/c/preplan.txt dist/preplan.txt

# A plan that can't be written mustn't pass for one that was.
if dist/preplan >&- 2> dist/preplan.err; then
  echo "preplan succeeded with nowhere to print" >&2
  exit 1
fi
grep -q "Can't print the plan" dist/preplan.err

compile hosts/c/variants.c

# Takes a need, and what the sheet should say about rounding for it.
expect_rounding() {
  dist/variants need "$1" > dist/sheet.txt
  said=$(sed -n '/rounding/p' dist/sheet.txt)
  if [ "$said" != "$2" ]; then
    echo "For $1 gpm, the sheet says '$said' and not '$2'" >&2
    exit 1
  fi
}

# The sample's first stage has 102 gpm, and its next has 462.
expect_rounding 102 ""
expect_rounding 103 "That stage is stated at 102 gpm. The difference of 1 gpm is only rounding."
expect_rounding 104 ""
expect_rounding 774 "That stage is stated at 772 gpm. The difference of 2 gpm is only rounding."
expect_rounding 5000 ""

# Takes a change that sets a pin. Its input has the titles of the sheets' shuttles, and under each the
# lines that should say "pinned".
expect_pinned() {
  dist/variants "$@" > dist/sheet.txt
  grep -E '^(WATER|ONCE|TRIPS)|pinned' dist/sheet.txt > dist/pinned.txt
  diff - dist/pinned.txt
}

expect_pinned pin-tanker-2 0 <<END
WATER SHUTTLE PLAN: Hale Farm
Tanker 2: 1800 gallons from Mill Pond (pinned)
ONCE Elk Run Tanker 9 ARRIVES: 649 gpm
Tanker 2: 1800 gallons from Mill Pond (pinned)
TRIPS OF THE LAST STAGE: 772 gpm
Tanker 2: 1800 gallons from Mill Pond (pinned)
END

# This neighbor is tanker 3 in the plan, and tanker 4 in the response.
expect_pinned pin-elk-run 0 <<END
WATER SHUTTLE PLAN: Hale Farm
ONCE Elk Run Tanker 9 ARRIVES: 649 gpm
Elk Run Tanker 9: 2500 gallons from Mill Pond (pinned)
TRIPS OF THE LAST STAGE: 772 gpm
Elk Run Tanker 9: 2500 gallons from Mill Pond (pinned)
END

# When it's full, it's too heavy for the bridge on Creek Road.
expect_pinned pin-tanker-2 1 <<END
WATER SHUTTLE PLAN: Hale Farm
Tanker 2: stays out, as it has no safe route to Otter Creek, where it's pinned
ONCE Elk Run Tanker 9 ARRIVES: 515 gpm
Tanker 2: stays out, as it has no safe route to Otter Creek, where it's pinned
TRIPS OF THE LAST STAGE: 788 gpm
Tanker 2: stays out, as it has no safe route to Otter Creek, where it's pinned
END

# Takes changes to the sample that leave no tanker a source, which both sheets have to word alike.
expect_no_source() {
  dist/variants "$@" > dist/sheet.txt
  grep '^Limited by' dist/sheet.txt > dist/limits.txt
  diff - dist/limits.txt <<END
Limited by: no route to a source that the tankers may use
Limited by: no route to a source that the tankers may use
END
}

# The pond can be reached, but everyone is pinned to the creek, and no road from the farm goes there.
expect_no_source cut-off-creek pin-everyone 1

# Nobody is pinned, and neither source can be reached.
expect_no_source cut-off-creek cut-off-pond
