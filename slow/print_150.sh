#!/bin/sh
# Prints 150 students with 100 assignments each, which is some 450 pages. Run it from the top.
set -e
stet build
SITE=site/tmp/site STUDENTS=150 test/print.py
