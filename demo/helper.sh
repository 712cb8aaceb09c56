#!/bin/sh
# helper.sh SCENE_FILE X Y WIDTH HEIGHT
#
# Stands in for a correction helper. It takes a second, and agrees with the rough mask on its
# standard input, except that it finds cloud at the top left of Wednesday's scene.
set -e
sleep 1
case "${1##*/} $2 $3" in
  "wednesday.json 0 0") sed '1,2s/^../##/' ;;
  *) cat ;;
esac
