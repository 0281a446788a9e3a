#!/bin/sh
# An empty TEACHER_KEY stops the server before it touches its data. A scene can't show this, since
# `NAME=` unsets a variable there.
said=$(TEACHER_KEY= DATA=data timeout 20 "$PROGRAM" 2>&1)
code=$?
echo "exit $code: $said"
[ "$code" = 2 ] && [ ! -e data ] && echo "$said" | grep -q TEACHER_KEY
