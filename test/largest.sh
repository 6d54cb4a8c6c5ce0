#!/bin/sh
# Takes the largest export through every route of the built server, across a kill.
set -e

start() {
  DATA=data "$PROGRAM" >server.out &
  server=$!
  eventually curl -fso /dev/null "$URL/healthz"
}

eventually() {
  for _ in $(seq 600); do
    if "$@"; then return; fi
    sleep 0.1
  done
  echo "never happened: $*" >&2
  return 1
}

# Prints an export with this many readings, which has a glass transition at 100 °C.
export_of() {
  LC_ALL=C awk -v count="$1" 'BEGIN {
    print "Time (min),Temperature (C),Heat Flow (mW)"
    for (i = 0; i < count; i++) {
      t = 200 * i / count
      flow = -2 - 0.005 * t - 0.5 / (1 + exp((100 - t) / 2)) + (rand() - 0.5) / 500
      printf "%.6f,%.6f,%.9f\n", t / 10, t, flow
    }
  }'
}

upload() {
  curl -s -o reply -w '%{http_code}' "$URL/runs" -F name="$1" -F mass=10 -F heating_rate=10 -F export=@"$2"
}

has_transition() { curl -fs "$URL/fits.csv" | tr -d '"' | grep -Eq ",$1,5,transition,(99\.9|100\.0|100,)"; }

trap 'kill -9 "$server" 2>/dev/null || true' EXIT
# The largest export has the most readings, and comments that fill it to the most bytes.
{ export_of 1000000; yes '# padding'; } | head -c $((32 << 20)) >largest.csv
{ cat largest.csv; echo; } >too_large.csv
export_of 1000001 >too_long.csv
start

test "$(upload "too long" too_long.csv)" = 422
grep -q "more than 1000000 readings" reply
test "$(upload "too large" too_large.csv)" = 413
test "$(upload largest largest.csv)" = 303

# The run was saved, so it's fitted even if the kill comes first.
kill -9 "$server"
wait "$server" || true
start
eventually has_transition suggested

curl -fs "$URL/runs/1/windows" -d 'lower_start=0&lower_end=75&upper_start=125&upper_end=200'
eventually has_transition picked
curl -fs "$URL/runs/1/export" | cmp - largest.csv
curl -fs "$URL/runs/1" >page.html
grep -q "Glass transition at" page.html
grep -q "1,000,000 readings" page.html
test "$(wc -c <page.html)" -lt 100000

# The largest comparison, of runs whose plots are as detailed as they can be.
export_of 5000 >usual.csv
runs="run=1"
for number in $(seq 2 50); do
  test "$(upload "sample $number" usual.csv)" = 303
  runs="$runs&run=$number"
done
test "$(curl -fs "$URL/compare?$runs" | grep -o 'class="curve"' | wc -l)" -eq 50
curl -fs "$URL/?q=largest" | grep -q 'href="/runs/1"'

# The longest hold, which has all but 1,500 of the most readings.
export_of 1500 | LC_ALL=C awk '{ print } NR == 826 {
  for (i = 0; i < 998500; i++) printf "11,%.4f,0\n", 110 + (rand() - 0.5) / 50
}' >held.csv
test "$(upload held held.csv)" = 303
curl -fs "$URL/runs/51/windows" -d 'lower_start=50&lower_end=85&upper_start=115&upper_end=150'
names_the_hold() { curl -fs "$URL/fits.csv?run=51" | grep -q "hold at 110 °C lies between"; }
eventually names_the_hold

add_fit() { curl -s -o reply -w '%{http_code}' "$URL/runs/$1/fits" -d "$2"; }
has_marks() { test "$(curl -fs "$URL/fits.csv?run=$1" | tr -d '"' | grep -Ec ',transition,(99\.9|100\.0|100,)')" -eq "$2"; }

# The longest ramp that's first read for an added fit, with the most fits, all asked for at once.
{ export_of 999000 | awk 'NR == 1 { print; next } { rows[NR] = $0 } END { for (i = NR; i > 1; i--) print rows[i] }'
  export_of 1000 | tail -n +2; } >cooled.csv
test "$(upload cooled cooled.csv)" = 303
adding=""
for rate in $(seq 11); do
  test "$(add_fit 52 "ramp=cool1&rate=$rate")" = 303 &
  adding="$adding $!"
done
for job in $adding; do wait "$job"; done
kill -9 "$server"
wait "$server" || true
start
eventually has_marks 52 12
test "$(add_fit 52 'ramp=cool1&rate=12')" = 422
curl -fs "$URL/runs/52/fits/12" | grep -q "Cool 1 of 1 is used"
test "$(curl -fs "$URL/compare?run=52" | grep -o 'class="curve"' | wc -l)" -eq 2
curl -fs "$URL/runs/52/fits/12/remove" -d ''
has_marks 52 11

correct() { curl -s -o reply -w '%{http_code}' "$URL/runs/$1/details" -d "name=corrected&mass=$2&heating_rate=10"; }
has_steps() { test "$(curl -fs "$URL/fits.csv?run=$1" | tr -d '"' | grep -Ec ",transition,[0-9.]+,-$2")" -eq "$3"; }

# The largest export and the most fits get a new mass, across a kill. Each step is 0.5 mW.
test "$(correct 1 0.000001)" = 422
test "$(correct 1 20)" = 303
test "$(correct 1 4)" = 303
test "$(add_fit 52 'ramp=cool1&rate=12')" = 303
test "$(correct 52 4)" = 303
kill -9 "$server"
wait "$server" || true
start
eventually has_steps 1 '0\.12[45]' 1
eventually has_steps 52 '0\.12[45]' 12
curl -fs "$URL/runs/1/export" | cmp - largest.csv

# The most ramps.
awk 'BEGIN { print "Temp,DSC"; for (i = 0; i < 1000000; i++) print 20 + i % 2 * 5 ",1" }' >zigzag.csv
test "$(upload zigzag zigzag.csv)" = 303
curl -fs "$URL/runs/53" | grep -q "And 999,949 more"
test "$(add_fit 53 'ramp=cool499999&rate=10')" = 303
test "$(add_fit 53 'ramp=cool500000&rate=10')" = 422
for number in $(seq 10); do test "$(add_fit 53 "ramp=heat$number&rate=10")" = 303; done
test "$(correct 53 4)" = 303

# The most readings, each with labels that have the words of headings.
export_of 1000000 | LC_ALL=C awk -F, 'NR == 1 { print "Name,Step,Temp,DSC"; next }
  { printf "DSC,temp,%.4f,%.5f\n", $2, $3 }' >labelled.csv
test "$(upload labelled labelled.csv)" = 303
eventually has_marks 54 1

# About the most holds, each with a peak and a dip to draw.
LC_ALL=C awk 'BEGIN {
  print "Temp,DSC"
  for (t = -270; t < 1200; t += 3) print t ",-1"
  for (; t < 4999; t += 0.3) for (i = -2; i <= 2; i++) printf "%.1f,%d\n", t, i
}' >holds.csv
test "$(upload holds holds.csv)" = 303
curl -fs "$URL/runs/55" | grep -Eq "and 12,[0-9]+ more are not fitted"
test "$(curl -fs "$URL/compare?run=55" | grep 'class="curve"' | wc -w)" -gt 24000

kill "$server"
wait "$server"
