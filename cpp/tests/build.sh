# What the scripts in test/ share. They run side by side, from the project's folder, so each builds
# its own copy of the library, in a folder that's named after it.
set -eu

built="dist/$(basename "$0" .sh)"
stet build --lib c latency.stet -o "$built"

# Compiles a C++ file, with any flags that follow it, and leaves the program's path in $program.
compile() {
  program="$built/$(basename "$1" .cpp)"
  c++ -std=c++20 -O1 -g -Wall -Wextra -Werror -Icpp -I"$built" "$@" "$built/liblatency.a" -pthread \
    -o "$program"
}

# The sanitizers catch a leak or a second free.
run_sanitized() {
  compile "$1" -fsanitize=address,undefined -fno-sanitize-recover=all
  "$program"
}
