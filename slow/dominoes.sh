#!/bin/sh
# Compares the built program, $PROGRAM, with Kasteleyn's formula on boards that need 4 GB of memory.
WIDEST=28 exec stet run "$(dirname "$0")/../test/dominoes.stet"
