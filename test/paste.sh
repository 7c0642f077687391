#!/bin/bash
# Pastes each step that $PROGRAM gives into a real bash, which has to get just that mount point.
set -eu
export LC_ALL=C

# Every byte that a name can hold, in three settings, and then some names that a shell would act on.
names=()
for code in {1..46} {48..255}; do
  printf -v byte "\\$(printf %o "$code")"
  names+=("a$byte" "a${byte}7" "a $byte$byte z")
done
names+=('a;>ran' '$(>ran)' '`>ran`' 'a $(>ran)' "a';>ran;'" 'a";>ran;"' $'a\n>ran' "a\\';>ran;#")
names+=('$HOME' '{a,b}' 'a!!' 'a !!' 'a\040b' 'café' $'a\302\240b' $'a\343\200\200b' $'a\342\200\256b')

{
  printf '%s\n' 'r / ext4 rw 0 0' 'a /home ext4 rw 0 0' 'b /home xfs rw 0 0'
  for name in "${names[@]}"; do
    name=${name//\\/\\134} name=${name// /\\040} name=${name//$'\t'/\\011} name=${name//$'\n'/\\012}
    printf 'u /home/%s fuse rw 0 0\n' "$name"
  done
} > table
printf '1 /home/%s\0' "${names[@]}" > expected

# The steps go latest first, and each line here prints how many words it got, and what they were.
"$PROGRAM" --rescue table /home > out || [ $? = 1 ]
{
  echo 'set -o history -o histexpand; unset HISTFILE'
  echo 'show() { printf "%s %s\0" $# "$*"; }'
  sed -n '/^To get back /,$ s/^  \(.*\) (u, fuse, line [0-9]*)$/show \1/p' out | tac
} > pasted

for locale in C C.UTF-8; do
  LC_ALL=$locale bash < pasted > got || true
  if [ -e ran ]; then echo "in the locale $locale, a pasted step ran a command"; exit 1; fi
  cmp expected got
done
