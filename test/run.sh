#!/bin/sh
# Tests the output and exit codes of the built program, $PROGRAM. It runs in an empty folder.
set -eu

# Runs a command, saves what it prints in the files out and err, and checks its exit code.
expect_exit() {
  expected_code=$1
  shift
  code=0
  "$@" > out 2> err || code=$?
  if [ "$code" != "$expected_code" ]; then
    echo "$*: expected exit code $expected_code, but got $code: $(cat err)"
    exit 1
  fi
}

expect_text() {
  grep -qF -- "$2" "$1" || { echo "expected '$2' in $1, but got: $(cat "$1")"; exit 1; }
}

expect_exit 0 "$PROGRAM" --help
expect_text out usage

expect_exit 1 "$PROGRAM" -s half-close quits=true
expect_text out '1 passed, 3 failed'

# A matrix that can't be written isn't taken for a result.
if [ -w /dev/full ]; then
  expect_exit 3 sh -c '"$0" -s half-close quits=true > /dev/full' "$PROGRAM"
  expect_text err 'the matrix was lost'
fi

# The example peer, with the smallest and largest frames and windows that finish quickly.
peer="python3 '$(dirname "$0")/../examples/peer.py'"
expect_exit 0 "$PROGRAM" --timeout 60s \
  small="$peer --frame-size 500 --window 1000" large="$peer --frame-size 65535 --window 1000000"
expect_text out '72 passed, 0 failed'

# README.md's example prints what it shows.
root=$(dirname "$0")/..
expect_exit 1 "$PROGRAM" -s half-close -s unsent-data good="$peer" lossy="$peer --bug drop-unsent"
sed -n '/^    a  *b  *half-close/,/ passed, /s/^\(    \)\{0,1\}//p' "$root/README.md" | diff - out

# The probe needs no other file, and no particular folder, name or PATH.
mkdir bin elsewhere
cp "$PROGRAM" bin/renamed
expect_exit 1 sh -c 'cd elsewhere && PATH=../bin renamed -s half-close missing=./missing'
expect_text out 'probe    probe    pass'

# With tiny frames and no window to speak of, the ACKs fill every buffer on the way back, unless the
# sender reads them while it still has data to write.
expect_exit 0 "$PROGRAM" --timeout 60s -s unsent-data tiny="$peer --frame-size 4 --window 1000000"
expect_text out '4 passed, 0 failed'

# A peer that's slow to start lets its input pipe fill, and the relay has to wait for room.
expect_exit 0 "$PROGRAM" --timeout 60s -s unsent-data \
  eager="$peer --window 1000000" slow="sh -c 'sleep 1; exec \"\$@\"' sh $peer"
expect_text out '9 passed, 0 failed'

expect_exit 1 "$PROGRAM" --timeout 60s -s unsent-data lossy="$peer --bug drop-unsent"
expect_text out 'a closed its stream at 8192 bytes, but had 200000 to send'
expect_text transcripts/lossy.lossy.unsent-data.txt 'a sent FIN seq=8192'

expect_exit 1 "$PROGRAM" --timeout 1s -s simultaneous-close deaf="$peer --bug ignore-crossed-fin"
expect_text out TIMEOUT

# A side that shuts its input at its peer's FIN can't be given its own final acknowledgment. A
# simulated process can't close its input, so this needs a real one. Side a is the example peer.
cat > shut.py <<'PYTHON'
import os, sys, time
if sys.argv[-1] == "first":
    os.execvp(sys.argv[1], sys.argv[1:])
os.read(0, 7)
os.close(0)
os.write(1, b"\x04\0\0\0\0\0\0" + b"\x03\0\0\0\0\0\0")
time.sleep(2)
PYTHON
expect_exit 1 "$PROGRAM" --timeout 60s -s empty-close shut="python3 shut.py $peer"
expect_text out 'b exited before the close handshake was complete'
if grep 'b received FIN_ACK' transcripts/shut.shut.empty-close.txt; then exit 1; fi

expect_exit 1 "$PROGRAM" -s half-close missing=./missing
expect_text out "couldn't be started"

# Nothing that an implementation started outlives its run.
expect_exit 1 "$PROGRAM" --timeout 2s -s half-close wrapper="sh -c 'sleep 60 & echo \$! >> pids; wait'"
for pid in $(cat pids); do
  if kill -0 "$pid" 2> /dev/null; then echo "process $pid was left running"; exit 1; fi
done

# Nor does it outlive Ctrl-C, after which there's no matrix.
expect_exit 124 timeout -s INT 2 "$PROGRAM" --timeout 60s -s half-close \
  wrapper="sh -c 'sleep 60 & echo \$! >> interrupted; wait'"
test ! -s out
for pid in $(cat interrupted); do
  tries=0
  while kill -0 "$pid" 2> /dev/null; do
    tries=$((tries + 1))
    if [ "$tries" -gt 100 ]; then echo "process $pid outlived Ctrl-C"; exit 1; fi
    sleep 0.1
  done
done
test -s interrupted

# One that writes valid frames without end is timed out, and its transcript stays small.
cat > flood.py <<'PYTHON'
import sys
while True:
    sys.stdout.buffer.write(b"\x02\0\0\0\0\0\0" * 10000)
    sys.stderr.write("x" * 10000)
PYTHON
expect_exit 1 "$PROGRAM" --no-probe --timeout 3s -s unsent-data flood='python3 flood.py'
expect_text out TIMEOUT
test "$(wc -l < transcripts/flood.flood.unsent-data.txt)" -lt 100100

# One that goes on writing when its peer takes no more input leaves the relay's time to other pairs.
cat > spin.py <<'PYTHON'
import os
os.close(0)
while True:
    os.write(1, b"\x02\0\0\0\0\0\0" * 500)
PYTHON
python3 - "$PROGRAM" <<'PYTHON'
import os, subprocess, sys
command = [sys.argv[1], "--no-probe", "--timeout", "4s", "-s", "half-close", "spin=python3 spin.py"]
assert b"TIMEOUT" in subprocess.run(command, capture_output=True).stdout
busy = os.times().children_user + os.times().children_system
assert busy < 2, f"a run of 4 s used {busy:.1f} s of processor time"
PYTHON

# The relay's own shortage of open files isn't held against an implementation.
(
  ulimit -n 128
  expect_exit 0 "$PROGRAM" --timeout 60s --jobs 16 -s empty-close -s half-close -s data-with-fin \
    one="$peer" two="$peer"
)

# Under any limit that has room for one run, each of 72 runs starts and has its transcript saved.
slow="sh -c 'sleep 0.05; exit 7'"
for limit in 48 61 100 128 256 777; do
  (
    ulimit -n "$limit"
    expect_exit 1 "$PROGRAM" --no-probe --timeout 60s --jobs 1000 x="$slow" y="$slow" z="$slow"
    count=$(grep -c 'exited with code 7' out)
    test "$count" = 72 || { echo "under a limit of $limit, only $count runs started"; exit 1; }
  )
done

# The side's own ending is what's reported, and a process that has left its group is killed too.
printf 'no program' > text
chmod +x text
expect_exit 1 "$PROGRAM" --no-probe -s half-close text=./text \
  signal="sh -c 'setsid sleep 60 & echo \$! >> escaped; sleep 0.2; kill -USR1 0'"
grep -q "a=signal b=text half-close: b couldn't be started: it isn't a program" out
grep -q 'a=signal b=signal half-close: . was killed by signal 10' out
for pid in $(cat escaped); do
  if kill -0 "$pid" 2> /dev/null; then echo "process $pid was left running"; exit 1; fi
done
