#!/bin/sh
# Calls the package from Python on the usual 8 MB stack, with the room that README.md calls safe.
set -eu

if ! command -v python3 > /dev/null; then
  echo "this needs python3" > "$SKIP_FILE"
  exit 0
fi

. ./support/new_program.sh

cat > wrapper.stet <<END
import jobs/bestpay { Board, Listing }

const occupations = List.filled_by(800, at => u32(at))

fn make_board() -> Board {
  Board(List.filled_by(500_000, j => {
    Listing(u32(j), u32(j % 800), (240 + j % 2761) * 1m, u32(1500 + j % 7507), :hour)
  })) catch _ { panic("the listings are sound") }
}

export fn count_with_default_room() -> Int { make_board().search(occupations, 0h, 168h).count() }

export fn count_with_safe_room() -> Int {
  make_board().search_with_room<32_768>(occupations, 0h, 168h).count()
}
END

stet build wrapper.stet --lib python -o built
python3 -m zipfile -e built/*.whl unpacked

ulimit -s 8192
PYTHONPATH=unpacked python3 - <<END
import stet_wrapper
assert stet_wrapper.count_with_default_room() == 500_000
assert stet_wrapper.count_with_safe_room() == 500_000
END
