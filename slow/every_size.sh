#!/bin/sh
# Tries the layout at every font size from 16 to 24. Run it from the project's top. It takes about
# ten minutes.
set -e
stet build
SITE=site/tmp/site test/large_text.py --all
