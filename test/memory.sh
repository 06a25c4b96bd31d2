#!/bin/sh
# Measures the built program, $PROGRAM. Its memory grows at first, as the ion reaches new sites, and
# then has to level off.
. "$(dirname "$0")/helpers.sh"

if ! command time -f %M -o peak true 2> /dev/null; then
  echo "it needs GNU time" > "$SKIP_FILE"
  exit 0
fi

# Prints the peak, in KB.
peak() {
  command time -f %M -o peak "$PROGRAM" "$@" > report
  cat peak
}

# A leak of one byte for each segment would add 5 MB.
while read -r options; do
  short=$(peak $options --segments 1000000)
  long=$(peak $options --segments 6000000)
  [ "$long" -le $((short + 3000)) ] || { echo "$short KB grew to $long KB: $options"; exit 1; }
done <<END
--temperature 1000 --hops 30 --method packs
--temperature 600 --hops 200 --method swarms
--temperature 900 --hops 1 --method single --workers 1
END

# At the usual temperature, several workers fill the stockpile in each cage that the ion lingers in,
# and most of that is discarded when it leaves. The longer run reaches some 250 cages, which adds 1
# to 2.5 MB. If each kept the room that its segments took, they'd add 9 MB or more.
options='--temperature 300 --hops 1000 --method swarms'
short=$(peak $options --segments 30000)
long=$(peak $options --segments 1000000)
grep -q 'by 4 workers' report
[ "$long" -le $((short + 5000)) ] || { echo "$short KB grew to $long KB: $options"; exit 1; }

# A trace whose reader lets it wait for a second. The longer run's rows would take 100 MB.
mkfifo pipe
peak_while_traced() {
  { sleep 1; wc -l > lines; } < pipe &
  peak --temperature 1000 --hops 30 --method packs --diffusion --trace pipe --segments "$1"
  wait
  [ "$(cat lines)" -eq $(($1 + 2)) ]
}

short=$(peak_while_traced 500000)
long=$(peak_while_traced 3000000)
[ "$long" -le $((short + 3000)) ] || { echo "$short KB grew to $long KB with a trace"; exit 1; }
