#!/bin/sh
# Builds the library for C, and runs the demo, README.md's example and each program in test/c. It
# runs in the package's folder.
set -eu

stet build --lib c fog.stet -o dist/c

# C can pass any bytes. If an export takes a type that only some of them fit, Stet's entry point
# aborts on the rest, before any claim applies. The header says which exports do that.
grep -q 'World.new may stop' dist/c/fog.h
if grep 'in its entry point' dist/c/fog.h; then
  echo 'FAILED: an export aborts on bad bytes. Have it take plain numbers, and fail with a Problem.'
  exit 1
fi

# A none leaves its `value` as it was, which may be another side's secret.
grep -q '"form":"record"' dist/c/fog.json
if grep '"form":"optional"' dist/c/fog.json; then
  echo 'FAILED: C is given an optional. Give it a record whose fields are always set.'
  exit 1
fi

# Takes the program's name in dist, and then its sources and flags.
compile() {
  name=$1
  shift
  cc -Wall -Wextra -Werror -iquote dist/c "$@" dist/c/fog_rt.c dist/c/libfog.a -pthread -lm \
    -o "dist/$name"
}

sanitized='-O1 -fsanitize=undefined -fno-sanitize-recover'

compile demo hosts/c/demo.c $sanitized
dist/demo > dist/wide.txt
diff test/demo.txt dist/wide.txt

# A narrow camera shows exactly the left part of what a wide one does.
dist/demo 16 > dist/narrow.txt
sed -E 's/^(\|.{32}).*/\1|/' dist/wide.txt | diff - dist/narrow.txt

# README.md's example prints what README.md says.
readme_block() { sed -n "/^\`\`\`$1\$/,/^\`\`\`\$/p" README.md | sed '1d;$d'; }
readme_block c > dist/example.c
compile example dist/example.c $sanitized
dist/example > dist/example.txt
readme_block text | diff - dist/example.txt

# These check what crosses between the languages.
for check in leftovers any_bytes check; do
  compile $check test/c/$check.c test/c/support.c $sanitized
  dist/$check
done

# These measure time and memory.
for timer in cut_off steering groups load carts fallen; do
  compile $timer test/c/$timer.c test/c/support.c -O2
done

dist/cut_off
dist/steering
dist/groups 512

# A large game, and then the widest sight and the most sides.
dist/load 512 8 32 12 100
dist/load 1024 2 4 255 10
dist/load 64 255 1 8 5

dist/carts 512
dist/fallen 1000
