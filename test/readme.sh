#!/bin/sh
# Runs each of README.md's examples as it's shown, in a program that has added the package.
set -eu

. ./support/new_program.sh

awk '
  /^```stet/ { file = "example" ++count ".stet"; next }
  /^```/ { file = "" }
  file { print > file }
' "$package/README.md"

for example in example*.stet; do stet run "$example"; done > printed

diff - printed <<END
job 11 at 3300 cents an hour
job 10 at 3100 cents an hour
90 more minutes reach job 12
job 21 at 3200 cents an hour, for 16 to 24 hours
job 20 at 3000 cents an hour, for 20 to 20 hours
120 more minutes reach job 22
job 30 paid 3000 cents an hour
job 30 at 3500 cents an hour
job 31 at 3300 cents an hour
the board has no listing of job 31 in occupation 1
the listings of job 11 differ in their hours or hourly rate
job 11 at 3300 cents an hour
job 10 at 3100 cents an hour
the exports found 1 job
END
