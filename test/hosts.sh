#!/bin/sh
# Builds the library for C, and runs each C caller. It runs in the package's folder.
set -eu

stet build --lib c fog.stet -o dist/c

# C can pass any bytes. If an export takes a type that only some of them fit, Stet's entry point
# aborts on the rest, before any claim applies. The header says which exports do that.
grep -q 'World.new may stop' dist/c/fog.h
if grep 'in its entry point' dist/c/fog.h; then
  echo 'FAILED: an export aborts on bad bytes. Have it take plain numbers, and fail with a Problem.'
  exit 1
fi

# A none leaves its `value` as it was, which may be another side's secret.
grep -q '"form":"record"' dist/c/fog.json
if grep '"form":"optional"' dist/c/fog.json; then
  echo 'FAILED: C is given an optional. Give it a record whose fields are always set.'
  exit 1
fi

compile() {
  name=$1
  shift
  cc -Wall -Wextra -Werror "$@" -iquote dist/c "hosts/c/$name.c" dist/c/fog_rt.c dist/c/libfog.a \
    -pthread -lm -o "dist/$name"
}

compile leftovers -O1 -fsanitize=undefined -fno-sanitize-recover
dist/leftovers

compile any_bytes -O1 -fsanitize=undefined -fno-sanitize-recover
dist/any_bytes

compile check -O1 -fsanitize=undefined -fno-sanitize-recover
dist/check

compile demo -O1 -fsanitize=undefined -fno-sanitize-recover
dist/demo > dist/wide.txt
diff test/demo.txt dist/wide.txt

# A narrow camera shows exactly the left part of what a wide one does.
dist/demo 16 > dist/narrow.txt
sed -E 's/^(\|.{32}).*/\1|/' dist/wide.txt | diff - dist/narrow.txt

compile cut_off -O2
dist/cut_off

compile steering -O2
dist/steering

compile groups -O2
dist/groups 512

# A large game, and then the widest sight and the most sides.
compile load -O2
dist/load 512 8 32 12 100
dist/load 1024 2 4 255 10
dist/load 64 255 1 8 5

compile carts -O2
dist/carts 512

compile fallen -O2
dist/fallen 1000
