#!/bin/sh
# Tests the output and exit codes of the built program, $PROGRAM. It runs in an empty folder.
set -eu

# Runs a command, saves what it prints in the files out and err, and checks its exit code.
expect_exit() {
  expected_code=$1
  shift
  code=0
  "$@" > out 2> err || code=$?
  if [ "$code" != "$expected_code" ]; then
    echo "$*: expected exit code $expected_code, but got $code: $(cat err)"
    exit 1
  fi
}

expect_text() {
  grep -qF -- "$2" "$1" || { echo "expected '$2' in $1, but got: $(cat "$1")"; exit 1; }
}

expect_exit 0 "$PROGRAM" example
mv out study.json

# In every month, the columns between the month and the total add up to the total.
expect_exit 0 "$PROGRAM" history study.json --scenario middle
awk -F, 'NR > 1 {
  sum = 0
  for (i = 2; i <= NF - 2; i++) sum += $i
  if ((sum - $(NF - 1)) ^ 2 > 1e-18) { print "the parts do not add up in " $1; exit 1 }
}' out

expect_exit 0 "$PROGRAM" observe study.json
grep -qE '^2031-01,,[0-9.]+,{11}$' out || { echo "the gap isn't empty"; exit 1; }

# The trials run on all cores, and still repeat exactly.
expect_exit 0 "$PROGRAM" detect study.json
mv out first
expect_text first 'high: 22 years'
expect_exit 0 "$PROGRAM" detect - < study.json
cmp first out

# These are the figures in README.md. If they move, an old study and seed no longer repeat.
while IFS= read -r line; do
  expect_text first "$line"
done <<'FIGURES'
   10              120          0.372789          4.5%   15.2%   10.4%  4.5%
   20              238          0.079393          4.9%   76.9%   33.7%  1.4%
   30              358          0.033343          5.2%  100.0%   88.8%  0.8%
   31              370          0.031173          5.0%  100.0%   92.5%  0.9%
   38              448          0.021619          4.1%  100.0%   99.9%  0.2%
   45              526          0.063176          5.3%   87.0%   46.5%  2.8%
  high: 22 years, but the rate falls back, and only holds from 48 years
  middle: 31 years, but the rate falls back, and ends below the target
  held: not within 50 years
FIGURES

expect_exit 0 "$PROGRAM" compare study.json
diff - out <<'FIGURES'
analysis,scenario,record_from,longest_years,reached_years,holds_from_years
standard,high,1993-01,50,22,48
standard,middle,1993-01,50,31,
standard,held,1993-01,50,,
refit,high,1993-01,50,22,22
refit,middle,1993-01,50,31,31
refit,held,1993-01,50,,
cleaned,high,1993-01,50,17,17
cleaned,middle,1993-01,50,23,23
cleaned,held,1993-01,50,,
FIGURES

# Beta spends its first eight months in commissioning, and a later launch bridges them.
bridge='{"name": "bridge", "flight": {"from": "2002-03", "to": "2006-12"}, "offset_spread_mm": 10, "noise_mm": 2},'
sed 's/"2003-11", "to": "2003-12"}]},/"2002-01", "to": "2002-08"}]},'"$bridge/" study.json > late.json
expect_text late.json bridge
expect_exit 0 "$PROGRAM" detect late.json
expect_text out 'high: 22 years'

# Under a seasonal swing, one stray month or a handover in 2003 mustn't set yearly means back years.
# This is the example's planet and middle scenario, measured by the missions in $1.
seasonal_study() {
  cat > seasonal.json <<STUDY
{
  "period": {"from": "1900-01", "to": "2042-12"},
  "planet": {
    "feedback_w_per_m2_k": 1.2,
    "ocean": {
      "mixing_cm2_per_s": 1.0,
      "layers": [
        {"thickness_m": 70, "expansion_per_k": 2.5e-4},
        {"thickness_m": 130, "expansion_per_k": 2.1e-4},
        {"thickness_m": 200, "expansion_per_k": 1.8e-4},
        {"thickness_m": 300, "expansion_per_k": 1.5e-4},
        {"thickness_m": 1300, "expansion_per_k": 1.3e-4, "mixing_cm2_per_s": 0.5},
        {"thickness_m": 1700, "expansion_per_k": 1.6e-4}
      ]
    },
    "glaciers": [
      {"name": "mountains", "ice_mm": 400, "loss_per_k": 0.3, "committed_loss": 0.25, "response_years": 170},
      {"name": "greenland", "ice_mm": 7400, "loss_per_k": 0.3, "response_years": 3500},
      {"name": "antarctica", "ice_mm": 58000, "loss_per_k": 0.03, "response_years": 5000}
    ]
  },
  "scenarios": [{"name": "middle", "heating": [
    {"month": "1900-01", "w_per_m2": 0}, {"month": "1970-01", "w_per_m2": 0.5},
    {"month": "1993-01", "w_per_m2": 1.3}, {"month": "2043-01", "w_per_m2": 3.5}
  ]}],
  "land_water": [{"spread_mm": 10, "memory_months": 120000, "period_months": 12}],
  "missions": [$1],
  "analyses": [
    {"name": "yearly", "yearly_means": true},
    {"name": "both", "yearly_means": true, "fit_offsets": true}
  ]
}
STUDY
}

for start in 2003-01 2003-02; do
  seasonal_study '{"name": "a", "noise_mm": 1, "flight": {"from": "1993-01", "to": "2042-12"},
    "outages": [{"from": "'$start'", "to": "2003-12"}]}'
  expect_exit 0 "$PROGRAM" compare seasonal.json
  expect_text out 'yearly,middle,1993-01,50,12,12'
done
seasonal_study '{"name": "a", "noise_mm": 1, "flight": {"from": "1993-01", "to": "2003-01"}},
  {"name": "b", "noise_mm": 1, "flight": {"from": "2003-02", "to": "2042-12"}}'
expect_exit 0 "$PROGRAM" compare seasonal.json
expect_text out 'both,middle,1993-01,50,15,15'

# The longest period that can be written, with a record that spans it.
sed -e 's/"from": "1900-01"/"from": "0000-01"/' -e 's/"from": "1993-01"/"from": "0000-01"/' \
  -e 's/2042-12/9999-12/' -e 's/trials": 2000/trials": 20/g' study.json > long.json
for command in history budget observe; do
  expect_exit 0 "$PROGRAM" "$command" long.json
  [ "$(wc -l < out)" -eq 120001 ]
done
expect_exit 0 "$PROGRAM" detect long.json --csv
[ "$(wc -l < out)" -eq 30001 ]
expect_exit 0 "$PROGRAM" compare long.json
[ "$(grep -c ',0000-01,10000,' out)" -eq 9 ]
sed -e 's/"refit", "fit_offsets"/"yearly", "yearly_means"/' \
  -e 's/"cleaned", /&"yearly_means": true, /' long.json > yearly.json
[ "$(grep -c yearly_means yearly.json)" -eq 2 ]
expect_exit 0 "$PROGRAM" compare yearly.json
[ "$(grep -c ',0000-01,10000,' out)" -eq 9 ]

# The most trials that are allowed, on a record of one year.
cat > many.json <<'STUDY'
{
  "period": {"from": "2000-01", "to": "2000-12"},
  "planet": {
    "feedback_w_per_m2_k": 1.2,
    "ocean": {"mixing_cm2_per_s": 1, "layers": [{"thickness_m": 50, "expansion_per_k": 2e-4}]}
  },
  "scenarios": [{"name": "calm", "heating": [{"month": "2000-01", "w_per_m2": 0}]}],
  "missions": [{"name": "a", "flight": {"from": "2000-01", "to": "2000-12"}, "noise_mm": 1}],
  "analyses": [{"name": "refit", "fit_offsets": true}],
  "detection": {"trials": 1000000, "threshold_trials": 1000000}
}
STUDY
expect_exit 0 "$PROGRAM" detect many.json
expect_text out 'Each rate is from 1,000,000 trials'
expect_text out 'come from 1,000,000 other trials'
expect_exit 0 "$PROGRAM" detect many.json --analysis refit
expect_text out 'Each rate is from 1,000,000 trials'

sed 's/"ice_mm": 400/"ice_mm": -1/' study.json > bad.json
expect_exit 1 "$PROGRAM" detect bad.json
expect_text err 'planet.glaciers[0].ice_mm'

# 70,000 eruptions at once freeze so much water in the last of three measured months that the
# acceleration can't be counted.
awk 'BEGIN {
  print "{\"eruptions\": ["
  for (i = 70000; i > 0; i--)
    print "{\"month\": \"2000-03\", \"cooling_w_per_m2\": 100}" (i > 1 ? "," : "],")
}' > frozen.json
cat >> frozen.json <<'REST'
  "period": {"from": "2000-01", "to": "2000-12"},
  "planet": {
    "feedback_w_per_m2_k": 0,
    "ocean": {"mixing_cm2_per_s": 1, "layers": [{"thickness_m": 50, "expansion_per_k": 2e-4}]},
    "glaciers": [{"name": "vast", "ice_mm": 100000, "loss_per_k": 100, "response_years": 0.01}]
  },
  "scenarios": [{"name": "none", "heating": [{"month": "2000-01", "w_per_m2": 0}]}],
  "missions": [{"name": "brief", "flight": {"from": "2000-01", "to": "2000-12"},
    "outages": [{"from": "2000-04", "to": "2000-12"}]}]
}
REST
expect_exit 1 "$PROGRAM" detect frozen.json
expect_text err 'its results are too large to count'
[ ! -s out ]

expect_exit 2 "$PROGRAM" budget missing
expect_text err 'no such file or folder'

# Output that's cut short mustn't pass for whole, whatever asked for it.
expect_lost() {
  expect_exit 3 sh -c '"$PROGRAM" "$@" > /dev/full' sh "$@"
  expect_text err 'the output is incomplete'
}

if [ -w /dev/full ]; then
  for request in --help -h help example; do expect_lost "$request"; done

  # The commands are taken from the help, so that a new one is tried too.
  commands=$("$PROGRAM" --help | sed -n 's/^  \([a-z][a-z]*\) .*/\1/p')
  [ "$(echo "$commands" | wc -l)" -ge 6 ]
  for command in $commands; do
    expect_lost "$command" --help
    expect_lost "$command" -h
    expect_lost help "$command"
    [ "$command" = example ] || expect_lost "$command" study.json
  done
fi

expect_exit 0 "$PROGRAM" --help
expect_text out usage
