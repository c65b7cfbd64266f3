#!/bin/sh
# A program in another project can prove claims of its own from ours. Its release needs some claims
# and limits that the package's own proofs can do without.
. test/support/project.sh

echo "== the laws in proved.stet"
sed 's|^import ./slots|import local/slots|' "$package/proved.stet" > src/laws.stet
cat > src/main.stet <<'END'
import local/slots { Row }
import ./laws

fn main() {
  var row = Row<Text>.new(6)
  laws.fit_then_place(edit row, "a", 0, 1, :left, :left)
  laws.fit_then_drag(edit row, 0, 3, :left, none)
  laws.resize_then_undo(edit row, 3, 2, :left)
}
END
stet release

echo "== a claim about two undos"
rm src/laws.stet
cat > src/main.stet <<'END'
import local/slots { ChangePlan, Row }

// An item that two changes pushed in turn ends up where the first one found it.
fn undo_both(edit row: Row<Text>, first: ChangePlan, second: ChangePlan) {
  claim if succeeds
      and first.moves.size > 0
      and second.moves.size > 0
      and second.moves[0].from == first.moves[0].to {
    row.get(first.moves[0].from) == (old row).get(second.moves[0].to)
  }

  row.undo(second)
  row.undo(first)
}

fn main() {
  var row = Row<Text>.new(4)
  row.place("a", 0)
  row.place("b", 1)
  first = row.resize(0, 2)
  second = row.resize(0, 3)
  undo_both(edit row, first, second)
}
END
stet release
