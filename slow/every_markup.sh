#!/bin/sh
# Runs test/same_markup.py with a whole round of Advanced's trailers, which takes over a minute.
set -e
cd "$(dirname "$0")"/..
stet build
SITE=site/tmp/site test/same_markup.py 111
