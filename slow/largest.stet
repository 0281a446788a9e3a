// Plays the largest game that the limits allow, which takes too long for the gate. Run it with:
//
//     stet build && PROGRAM=$PWD/tmp/main DATA=$(mktemp -d)/data PORT=8099 \
//       URL=http://127.0.0.1:8099 stet run slow/largest.stet
import ../test/run

fn main() { run.play(launches_each: 10, resister_count: 60) }
