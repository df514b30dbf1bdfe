#!/bin/sh
# Builds the server, and runs one of this folder's scripts on it with an empty database. From the
# project's top:
#
#     slow/run slow/deep-sites.py
set -eu
stet build
DATA=$(mktemp -d)
trap 'rm -rf "$DATA"' EXIT
export DATA PROGRAM=tmp/main URL="http://127.0.0.1:${PORT:-8080}" PYTHONPATH=test
kit/bin/with-database "$1"
