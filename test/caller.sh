#!/bin/sh
# Adds the library to a new program, as its users do, and calls it from there.
set -e

library=$PWD
scratch=$(mktemp -d)
trap 'rm -r "$scratch"' EXIT
cd "$scratch"

stet new . tool empty
stet add "$library" plenary/speaking_time
cp "$library/examples/plan.json" src/
cat > src/main.stet <<'END'
import json
import plenary/speaking_time { Plan, Report, Sitting, Speech }

const plan_json: [u8] = embed "plan.json"

fn main() {
  var sitting = Sitting(json.decode_strict<Plan>(plan_json))
  sitting.apply(:spoke(Speech { speaker: "Anna Berg", seconds: 200 }))
  Console.print("{Report(sitting).groups.map(group => group.remaining)}")
}
END

remaining=$(stet run src/main.stet)
[ "$remaining" = "[292, 392, 190]" ] || { echo "the groups have $remaining left"; exit 1; }
