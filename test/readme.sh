#!/bin/sh
# Builds README.md's programs as they're printed, in a project of their own, and checks their totals.
set -eu

readme=$PWD/README.md
folder=$(mktemp -d)
trap 'rm -rf "$folder"' EXIT

# The other scripts are writing to the package's tmp/, so this adds a copy without that.
mkdir "$folder/package" "$folder/user"
cp -R package.stet barriers.stet engine demo tests "$folder/package"
cd "$folder/user"
stet new . tool empty

# Adding the package ends with a request to trust it.
stet add ../package acme/barriers || grep -q '^package acme/barriers' package.stet
sed '/^package acme/s/$/ trusted/' package.stet > trusting && mv trusting package.stet

# Builds the program with this number.
build() {
  awk -v wanted="$1" '/^```/ { is_inside = /stet/ && ++seen == wanted; next } is_inside' \
    "$readme" > src/main.stet
  stet needs src/main.stet --fix
  stet build
}

expect_total() {
  tmp/main > output
  tail -n 2 output
  test "$(grep ' late$' output | tail -n 1 | cut -d ' ' -f 2)" = "$1"
}

build 1
expect_total 10000000

build 2
expect_total 100000000

# The second program had stored this when it was killed, with an earlier version of the package.
base64 -d > late_orders <<END
gptSLZZZNwErAQAAAAAAAILYXa99BqQIHSTfMDFD3YgJo76/g9RF3QFGb3JkZXJzAAAChAoyJHBZ
7IX0Rm9yZGVycwFgAIKaotjGAAIbAAD0CABMa2VlcF9sYXRlWzBdAQADhAoyJHBZ7IX0SWtlZXBf
bGF0ZQJhRm9yZGVycwCCmqLYxgAYURsAAHoEAExrZWVwX2xhdGVbMV0BAAiECjIkcFnshfRJa2Vl
cF9sYXRlAmFGb3JkZXJzAIKaotjGABgzGwAAegQARWNvdW50AQABhAoyJHBZ7IX0RWNvdW50AWJM
a2VlcF9sYXRlWzBdTGtlZXBfbGF0ZVsxXQCCmqLYxgAYaxtkZsoBgZSR4IGUkWFggZSRwGcbgZSR
YWCBlJHAZxuBlJFhYIGUkcFF5BtkZsoBgZSRYmBgIdDD1htkZsoB
END
expect_total 100000000
test "$(head -n 1 output | cut -d : -f 1)" -gt 1

build 3
expect_total 110000000
