#!/bin/sh
set -e

"$PROGRAM" | grep -q 'First to Rise'
