#!/bin/sh
# Runs test/large_edits.py for 12 weeks. That takes over a minute, so the gate doesn't.
set -e
cd "$(dirname "$0")/.."
stet build
top=$PWD
cd "$(mktemp -d)"
MONTHS=3 PROGRAM=$top/tmp/main PORT=8090 URL=http://127.0.0.1:8090 "$top/test/large_edits.py"
