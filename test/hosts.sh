#!/bin/sh
# Builds the library for C, and runs each C caller. It runs in the package's folder.
set -eu

stet build --lib c fog.stet -o dist/c

compile() {
  name=$1
  shift
  cc -Wall -Wextra -Werror "$@" -iquote dist/c "hosts/c/$name.c" dist/c/fog_rt.c dist/c/libfog.a \
    -pthread -lm -o "dist/$name"
}

compile check -O1 -fsanitize=undefined -fno-sanitize-recover
dist/check
