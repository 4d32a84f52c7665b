#!/bin/sh
# The test of a graphics restart, with a real crash. It can take over a minute with no GPU.
set -e
cd "$(dirname "$0")/.."
stet build
SITE=site/tmp/site test/graphics_restart.py --crash
