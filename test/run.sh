#!/bin/sh
set -e
"$PROGRAM" --help | grep -q QUARTER
