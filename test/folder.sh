#!/bin/sh
# Only the built program is held to the limits in package.stet, so this checks that they let it tell
# a missing folder from a missing file. There's no terminal here, so a game that starts says that.
check() {
  said=$("$PROGRAM" --ghost "$1" 2>&1 >/dev/null </dev/null)
  code=$?
  case "$code $said" in
    "1 corridor: $2"*) ;;
    *) echo "--ghost $1 exited with $code, and said: $said"; exit 1 ;;
  esac
}

mkdir games
check nowhere/best.json "can't keep the ghost in nowhere:"
check games/best.json "can't use the terminal"
check best.json "can't use the terminal"
[ "$(ls -A)" = games ] && [ -z "$(ls -A games)" ]
