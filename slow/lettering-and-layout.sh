#!/bin/sh
# Runs the tests of lettering and layout at every minimum font size, in over 200 windows. Start it from the project's top.
set -e
stet build
SITE=site/tmp/site test/large-type.py --everywhere
SITE=site/tmp/site test/steady-layout.py --everywhere
